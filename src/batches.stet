// Reads a block of CSV lines into pieces of wells. It needs nothing from earlier blocks but the
// header, so blocks can be read on different cores. surveys.stet then joins the pieces.

import ./bores { Location, Station }
import ./geometry { Length, Point }
import ./lines { LineReader, line_at }
import ./names
import ./problems { BadRow, CsvColumn, Problem }
import ./quick_rows { QuickRows }
import ./survey_rows { Header, Row }

// Neighboring rows of one well that agree with each other. So if they disagree with the well's
// earlier rows, it's the first of them that's at fault. Its line is counted from its block's first.
pub data Piece { name_start: Size, name_end: Size, key_end: Size, line: Int, content: Content }

pub type Content =
  | depthless(Location?)
  | half_located(missing: CsvColumn)
  | surveyed(radius: Length?, first: Size, end: Size)

// Reading stops at the first bad row, which comes after all the pieces.
pub data Batch {
  pieces: List<Piece> = [],
  names: Text = "",
  stations: List<Station> = [],
  bad_row: BadRow? = none,
  line_count: Size = 0,
}

pub fn Batch.name_of(self, piece: Piece) -> Str { @names[piece.name_start..piece.name_end] }

// Each name is followed by its key (names.stet).
pub fn Batch.key_of(self, piece: Piece) -> Str { @names[piece.name_end..piece.key_end] }

// Rows on a real map grid are longer than this.
const short_row_size = 40

// The text has to be whole lines, though the file's last may have no ending.
pub fn scan(edit lines: LineReader<Header>, text: [u8]) -> Batch {
  var batch = Batch {}, at = 0, cells = List<Str>(), quick: QuickRows? = none
  batch.stations.reserve(text.size / short_row_size)

  // A core doesn't know how many lines come before its block, so every batch counts from its own.
  lines.count = 0
  while at < text.size {
    start = at
    (line, next) = line_at(text, start)
    at = next

    station_count = batch.stations.size
    batch.add_line(edit lines, line, edit cells) catch bad_row {
      batch.bad_row = bad_row
      break
    }

    if batch.stations.size > station_count {
      if quick is none and lines.header is some(header) { quick = quick_rows.for_header(header) }
      if edit quick is some(rows) and rows.head_size(line) is some(head_size) {
        at = rows.add_stations(text, start, head_size, at, edit batch.stations)
        lines.count += batch.stations.size - station_count - 1
        batch.extend_last_piece()
      }
    }
  }

  batch.line_count = lines.count
  batch
}

fn Batch.add_line(edit self, edit lines: LineReader<Header>, line: [u8], edit cells: List<Str>) {
  from line

  lines.add(line, edit cells, (header, row, number) => @add_row(header.row(row), number))
}

fn Batch.add_row(edit self, row: Row, line: Int) {
  depth = row.depth else return @start_piece(row.well, line, match (row.east, row.north) {
    (some(east), some(north)) => :depthless(Location { east, north })
    (none, none) => :depthless(none)
    (none, some(_)) => :half_located(:east)
    (some(_), none) => :half_located(:north)
  })

  point = Point {
    east: row.east else fail Problem.empty(:east),
    north: row.north else fail Problem.empty(:north),
    elevation: row.elevation else fail Problem.empty(:elevation),
  }

  station = Station { depth, point }
  if not @is_continued_by(row, station) {
    @start_piece(row.well, line, :surveyed(row.radius, @stations.size, @stations.size))
  }

  @stations.push(station)
  @extend_last_piece()
}

fn Batch.is_continued_by(self, row: Row, station: Station) -> Bool {
  piece = @pieces.last() else return false
  :surveyed(radius, _, end) = piece.content else return false
  @name_of(piece) == row.well
    and (row.radius is none or row.radius == radius)
    and station.can_follow(@stations[end - 1])
}

fn Batch.start_piece(edit self, name: Str, line: Int, content: Content) {
  name_start = @names.size
  @names.add(name)
  name_end = @names.size
  names.add_key(edit @names, name)
  @pieces.push(Piece { name_start, name_end, key_end: @names.size, line, content })
}

fn Batch.extend_last_piece(edit self) {
  if edit @pieces.last() is some(piece) and piece.content is :surveyed(radius, first, _) {
    piece.content = :surveyed(radius, first, @stations.size)
  }
}
