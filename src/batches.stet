// Reads a block of CSV lines into pieces of wells. It needs nothing from earlier blocks but the
// header, so blocks can be read on different cores. surveys.stet then joins the pieces.

import csv
import system
import ./bores { Location, Station }
import ./geometry { Length, Point }
import ./names
import ./quick_rows { QuickRows }
import ./rows { BadRow, Column, Header, Problem, Row }

// Neighboring rows of one well that agree with each other. So if they disagree with the well's
// earlier rows, it's the first of them that's at fault. Its line is counted from its block's first.
pub data Piece { name_start: Size, name_end: Size, key_end: Size, line: Int, content: Content }

pub type Content =
  | depthless(Location?)
  | half_located(missing: Column)
  | surveyed(radius: Length?, first: Size, end: Size)

// Reading stops at the first bad row, which comes after all the pieces.
pub data Batch {
  pieces: List<Piece> = [],
  names: Text = "",
  stations: List<Station> = [],
  bad_row: BadRow? = none,
  line_count: Size = 0,
}

pub fn Batch.name_of(self, piece: Piece) -> Str { @names[piece.name_start..piece.name_end] }

// Each name is followed by its key (names.stet).
pub fn Batch.key_of(self, piece: Piece) -> Str { @names[piece.name_end..piece.key_end] }

// Each line is a row. Only those that need it go through `quoted`.
pub unique type Scanner { quoted: csv.LineReader, pub readonly header: Header? }

// With a header, it starts at a row in the middle of a file.
pub fn Scanner.new(take header: Header?) -> Scanner {
  var quoted = csv.line_reader(',')
  quoted.max_row_bytes = system.no_limit

  // The library drops a byte-order mark from the first line that it's given.
  if header is not none { _ = quoted.add_line("") }
  Scanner { quoted, header }
}

// Rows on a real map grid are longer than this.
const short_row_size = 40

// The text has to be whole lines, though the file's last may have no ending.
pub fn Scanner.scan(edit self, text: [u8]) -> Batch {
  var batch = Batch {}, at = 0, cells = List<Str>(), quick: QuickRows? = none
  batch.stations.reserve(text.size / short_row_size)
  while at < text.size {
    start = at
    end = start + text[start..].find_or_end('\n')
    has_ending = end < text.size
    line = text[start..end - Int(has_ending and end > start and text[end - 1] == '\r')]
    at = end + Int(has_ending)

    station_count = batch.stations.size
    batch.line_count += 1
    @add_line(line, edit cells, edit batch) catch problem {
      batch.bad_row = BadRow { line: batch.line_count, problem }
      break
    }

    if batch.stations.size > station_count {
      if quick is none and @header is some(header) { quick = quick_rows.for_header(header) }
      if edit quick is some(rows) and rows.head_size(line) is some(head_size) {
        at = rows.add_stations(text, start, head_size, at, edit batch.stations)
        batch.line_count += batch.stations.size - station_count - 1
        batch.extend_last_piece()
      }
    }
  }

  batch
}

fn Scanner.add_line(edit self, line: [u8], edit cells: List<Str>, edit batch: Batch) {
  from line

  if @header is some(header) and split(line, edit cells) {
    batch.add_cells(header, cells)
  } else {
    @add_quoted(line, edit batch)
  }
}

const needs_library = ascii_set("\"\r")

// Returns false unless the line's cells are simply what's between its commas.
fn split(line: [u8], edit cells: List<Str>) -> Bool {
  from line

  text = line.utf8() else return false
  if line.find_in(needs_library) is not none { return false }
  cells.clear()
  for cell in text.split(',') { cells.push(cell) }
  true
}

// No cell may have a line break, or two stray quotes would turn the rows between them into one
// cell.
fn Scanner.add_quoted(edit self, line: [u8], edit batch: Batch) {
  match @quoted.add_line(line) {
    :need_input => if @quoted.is_mid_row() { fail Problem.line_break_in_quotes }
    :invalid(kind) => fail Problem.not_csv(kind)
    :row => {
      if line.has('\r') { fail Problem.line_break_in_quotes }
      cells = @quoted.row.map(cell => cell[..])
      if @header is some(header) { return batch.add_cells(header, cells) }
      if not are_blank(cells) { @header = Header.read(cells) }
    }
  }
}

fn are_blank(cells: [Str]) -> Bool { cells.all(cell => cell.is_blank()) }

fn Batch.add_cells(edit self, header: Header, cells: [Str]) {
  if not are_blank(cells) { @add_row(header.row(cells), @line_count) }
}

fn Batch.add_row(edit self, row: Row, line: Int) {
  depth = row.depth else return @start_piece(row.well, line, match (row.east, row.north) {
    (some(east), some(north)) => :depthless(Location { east, north })
    (none, none) => :depthless(none)
    (none, some(_)) => :half_located(:east)
    (some(_), none) => :half_located(:north)
  })

  point = Point {
    east: row.east else fail Problem.empty(:east),
    north: row.north else fail Problem.empty(:north),
    elevation: row.elevation else fail Problem.empty(:elevation),
  }

  station = Station { depth, point }
  if not @is_continued_by(row, station) {
    @start_piece(row.well, line, :surveyed(row.radius, @stations.size, @stations.size))
  }

  @stations.push(station)
  @extend_last_piece()
}

fn Batch.is_continued_by(self, row: Row, station: Station) -> Bool {
  piece = @pieces.last() else return false
  :surveyed(radius, _, end) = piece.content else return false
  @name_of(piece) == row.well
    and (row.radius is none or row.radius == radius)
    and station.can_follow(@stations[end - 1])
}

fn Batch.start_piece(edit self, name: Str, line: Int, content: Content) {
  name_start = @names.size
  @names.add(name)
  name_end = @names.size
  names.add_key(edit @names, name)
  @pieces.push(Piece { name_start, name_end, key_end: @names.size, line, content })
}

fn Batch.extend_last_piece(edit self) {
  if edit @pieces.last() is some(piece) and piece.content is :surveyed(radius, first, _) {
    piece.content = :surveyed(radius, first, @stations.size)
  }
}
