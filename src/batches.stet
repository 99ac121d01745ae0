// Reads a block of CSV lines into pieces of wells. It needs nothing from earlier blocks but the
// header, so blocks can be read on different cores. surveys.stet then joins the pieces.

import csv
import system
import ./bores { Location, Station }
import ./geometry { Length, Point }
import ./quick_rows { QuickRows }
import ./rows { BadRow, Column, Header, Problem, Row }

// Neighboring rows of one well that agree with each other. So if they disagree with the well's
// earlier rows, it's the first of them that's at fault. Its line is counted from its block's first.
pub data Piece { name_start: Size, name_end: Size, line: Int, content: Content }

pub type Content =
  | depthless(Location?)
  | half_located(missing: Column)
  | surveyed(radius: Length?, first: Size, end: Size)

// Reading stops at the first bad row, which comes after all the pieces. The lines of a last row
// whose quote is still open start at `unfinished_at`, and aren't in `finished_lines`.
pub data Batch {
  pieces: List<Piece> = [],
  names: Text = "",
  stations: List<Station> = [],
  bad_row: BadRow? = none,
  line_count: Size = 0,
  finished_lines: Size = 0,
  unfinished_at: Size = 0,
}

pub fn Batch.name_of(self, piece: Piece) -> Str { @names[piece.name_start..piece.name_end] }

// Only the lines that need it go through `quoted`, which has been given `quoted_lines` of them.
pub unique type Scanner { quoted: csv.LineReader, quoted_lines: Size, pub readonly header: Header? }

// With a header, it starts at a row in the middle of a file.
pub fn Scanner.new(take header: Header?) -> Scanner {
  var quoted = csv.line_reader(',')
  quoted.max_row_bytes = system.no_limit

  // The library drops a byte-order mark from the first line that it's given.
  if header is not none { _ = quoted.add_line("") }
  Scanner { quoted, quoted_lines: Int(header is not none), header }
}

pub fn Scanner.is_mid_row(self) -> Bool { @quoted.is_mid_row() }

// Rows on a real map grid are longer than this.
const short_row_size = 40

// The text has to be whole lines, though the file's last may have no ending.
pub fn Scanner.scan(edit self, text: [u8]) -> Batch {
  var batch = Batch {}, at = 0, cells = List<Str>(), quick: QuickRows? = none
  batch.stations.reserve(text.size / short_row_size)
  while at < text.size {
    start = at
    end = start + text[start..].find_or_end('\n')
    has_ending = end < text.size
    line = text[start..end - Int(has_ending and end > start and text[end - 1] == '\r')]
    at = end + Int(has_ending)

    (was_mid_row, station_count) = (@is_mid_row(), batch.stations.size)
    @add_line(line, edit cells, edit batch) catch bad_row {
      batch.bad_row = bad_row
      break
    }

    if batch.stations.size > station_count and not was_mid_row {
      if quick is none and @header is some(header) { quick = quick_rows.for_header(header) }
      if edit quick is some(rows) and rows.head_size(line) is some(head_size) {
        at = rows.add_stations(text, start, head_size, at, edit batch.stations)
        batch.line_count += batch.stations.size - station_count - 1
        batch.extend_last_piece()
      }
    }

    if not @is_mid_row() {
      (batch.finished_lines, batch.unfinished_at) = (batch.line_count, at)
    }
  }

  batch
}

fn Scanner.add_line(edit self, line: [u8], edit cells: List<Str>, edit batch: Batch) {
  from line

  batch.line_count += 1
  if not @is_mid_row() and @header is some(header) and split(line, edit cells) {
    batch.add_cells(header, cells, batch.line_count)
  } else {
    @add_quoted(line, edit batch)
  }
}

const needs_library = ascii_set("\"\r")

// Returns false unless the line's cells are simply what's between its commas.
fn split(line: [u8], edit cells: List<Str>) -> Bool {
  from line

  text = line.utf8() else return false
  if line.find_in(needs_library) is not none { return false }
  cells.clear()
  for cell in text.split(',') { cells.push(cell) }
  true
}

fn Scanner.add_quoted(edit self, line: [u8], edit batch: Batch) {
  @quoted_lines += 1
  match @quoted.add_line(line) {
    :need_input => {}
    :invalid(kind) => fail @not_csv(kind, batch.line_count)
    :row => {
      first_line = batch.line_count - (@quoted_lines - @quoted.line)
      cells = @quoted.row.map(cell => cell[..])
      if @header is some(header) { return batch.add_cells(header, cells, first_line) }
      if are_blank(cells) { return }
      @header = Header.read(cells) catch problem { fail BadRow { line: first_line, problem } }
    }
  }
}

fn Scanner.not_csv(self, kind: csv.ErrorKind, last_line: Int) -> BadRow {
  BadRow { line: last_line - (@quoted_lines - @quoted.error_line()), problem: :not_csv(kind) }
}

// Checks that the file may end here, after this many lines.
pub fn Scanner.end(edit self, line_count: Size) {
  if @quoted.end() is :invalid(kind) { fail @not_csv(kind, line_count) }
  if @header is none { fail BadRow { line: 1, problem: :no_header } }
}

fn are_blank(cells: [Str]) -> Bool { cells.all(cell => cell.is_blank()) }

fn Batch.add_cells(edit self, header: Header, cells: [Str], line: Int) {
  if are_blank(cells) { return }
  @add_row(header.row(cells), line) catch problem { fail BadRow { line, problem } }
}

fn Batch.add_row(edit self, row: Row, line: Int) {
  depth = row.depth else return @start_piece(row.well, line, match (row.east, row.north) {
    (some(east), some(north)) => :depthless(Location { east, north })
    (none, none) => :depthless(none)
    (none, some(_)) => :half_located(:east)
    (some(_), none) => :half_located(:north)
  })

  point = Point {
    east: row.east else fail Problem.empty(:east),
    north: row.north else fail Problem.empty(:north),
    elevation: row.elevation else fail Problem.empty(:elevation),
  }

  if not @is_continued_by(row, depth) {
    @start_piece(row.well, line, :surveyed(row.radius, @stations.size, @stations.size))
  }

  @stations.push(Station { depth, point })
  @extend_last_piece()
}

fn Batch.is_continued_by(self, row: Row, depth: Length) -> Bool {
  piece = @pieces.last() else return false
  :surveyed(radius, _, end) = piece.content else return false
  @name_of(piece) == row.well
    and (row.radius is none or row.radius == radius)
    and depth > @stations[end - 1].depth
}

fn Batch.start_piece(edit self, name: Str, line: Int, content: Content) {
  name_start = @names.size
  @names.add(name)
  @pieces.push(Piece { name_start, name_end: @names.size, line, content })
}

fn Batch.extend_last_piece(edit self) {
  if edit @pieces.last() is some(piece) and piece.content is :surveyed(radius, first, _) {
    piece.content = :surveyed(radius, first, @stations.size)
  }
}
