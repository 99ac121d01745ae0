// Reads wells from CSV that has a row for each station. README.md describes the columns.

import csv
import system
import ./bores { Bore, Location, Station, Unsurveyed, Well, Wells }
import ./geometry { Coordinate, Length, Point }
import ./metres

pub type Column = well | radius | depth | east | north | elevation

pub type Problem =
  | not_csv(csv.ErrorKind)
  | no_header
  | missing_column(Column)
  | repeated_column(Column)
  | empty(Column)
  | not_a_number(Column)
  | negative(Column)
  | name_has_line_break
  | radius_changed
  | not_deeper
  | depthless_row_is_not_alone

pub data BadRow { line: Int, problem: Problem }

pub BadRow is Shown {
  fn text(self) -> Text {
    reason: Text = match @problem {
      :not_csv(kind) => "{kind.message()}"
      :no_header => "there's no header"
      :missing_column(column) => "the header has no column called {column.name}"
      :repeated_column(column) => "the header has two columns called {column.name}"
      :empty(column) => "{column.name} is empty"
      :not_a_number(column) => "{column.name} isn't a number from -1000000000 to 1000000000"
      :negative(column) => "{column.name} is negative"
      :name_has_line_break => "the well's name has a line break"
      :radius_changed => "radius isn't the one on this well's first row"
      :not_deeper => "depth isn't greater than on this well's last row"
      :depthless_row_is_not_alone => "a row with no depth has to be its well's only row"
    }

    "line {@line}: {reason}"
  }
}

// What the rows so far say of one well.
type Draft = depthless(Location?) | started(radius: Length, stations: List<Station>)

// The position in a row of each Column.
type Header { positions: List<Int>, width: Size }

pub unique type Reader { rows: csv.LineReader, header: Header?, drafts: Map<Text, Draft> }

pub fn Reader.new() -> Reader {
  var rows = csv.line_reader(',')
  rows.max_row_bytes = system.no_limit
  Reader { rows, header: none, drafts: Map() }
}

pub fn Reader.add_line(edit self, line: [u8]) {
  match @rows.add_line(line) {
    :need_input => {}
    :invalid(kind) => fail BadRow { line: @rows.error_line(), problem: :not_csv(kind) }
    :row => @add_row() catch problem { fail BadRow { line: @rows.line, problem } }
  }
}

// Returns the wells in the order of their first rows.
pub fn Reader.finish(take self) -> Wells {
  if @rows.end() is :invalid(kind) {
    fail BadRow { line: @rows.error_line(), problem: :not_csv(kind) }
  }

  if @header is none { fail BadRow { line: 1, problem: :no_header } }
  sort_out(take @drafts)
}

// One station doesn't say where a well goes, so such a well counts as unsurveyed.
fn sort_out(take drafts: Map<Text, Draft>) -> Wells {
  var wells = Wells { surveyed: [], unsurveyed: [] }
  for name, draft in take drafts {
    match take draft {
      :started(radius, stations) if stations.size >= 2 =>
        wells.surveyed.push(Well { name, bore: Bore { radius, stations } })
      :started(_, stations) => {
        location = Location { east: stations[0].point.east, north: stations[0].point.north }
        wells.unsurveyed.push(Unsurveyed { name, location })
      }
      :depthless(location) => wells.unsurveyed.push(Unsurveyed { name, location })
    }
  }

  wells
}

fn Reader.add_row(edit self) {
  header = @header else {
    @header = Header.read(@rows.row)
    return
  }

  if @rows.row.all(cell => cell.is_blank()) { return }
  add_to_drafts(edit @drafts, header.row(@rows.row))
}

fn Header.read(cells: [Text]) -> Header {
  names = cells.map(cell => cell.trim().lower_ascii())
  var positions = List<Int>()
  for column in Column.all {
    if names.count(name => name == column.name) > 1 { fail Problem.repeated_column(column) }
    positions.push(names.find(column.name) else fail Problem.missing_column(column))
  }

  Header { positions, width: cells.size }
}

data Row {
  well: Str,
  radius: Length?,
  depth: Length?,
  east: Coordinate?,
  north: Coordinate?,
  elevation: Coordinate?,
}

fn Header.row(self, cells: [Text]) -> Row {
  if cells.size != @width { fail Problem.not_csv(:wrong_cell_count) }
  well = cells[@positions[Int(Column.well)]].trim()
  if well.is_empty() { fail Problem.empty(:well) }

  // Two stray quotes would otherwise turn all the rows between them into one name.
  if well.has('\n') { fail Problem.name_has_line_break }

  Row {
    well,
    radius: @length(cells, :radius),
    depth: @length(cells, :depth),
    east: @number(cells, :east),
    north: @number(cells, :north),
    elevation: @number(cells, :elevation),
  }
}

fn Header.number(self, cells: [Text], column: Column) -> Coordinate? {
  cell = cells[@positions[Int(column)]].trim()
  if cell.is_empty() { return none }
  metres.parse(cell) else fail Problem.not_a_number(column)
}

fn Header.length(self, cells: [Text], column: Column) -> Length? {
  Length.of(try @number(cells, column)) else fail Problem.negative(column)
}

// Half a location is a mistake, and not an unknown one.
fn Row.location(self) -> Location? {
  if @east is none and @north is none { return none }
  Location {
    east: @east else fail Problem.empty(:east),
    north: @north else fail Problem.empty(:north),
  }
}

fn add_to_drafts(edit drafts: Map<Text, Draft>, row: Row) {
  depth = row.depth else {
    if drafts.has(row.well) { fail Problem.depthless_row_is_not_alone }
    drafts[row.well] = :depthless(row.location())
    return
  }

  Location { east, north } = row.location() else fail Problem.empty(:east)
  elevation = row.elevation else fail Problem.empty(:elevation)
  station = Station { depth, point: Point { east, north, elevation } }

  edit draft = drafts.get(row.well) else {
    drafts[row.well] = :started(row.radius else fail Problem.empty(:radius), [station])
    return
  }

  :started(radius, stations) = edit draft else fail Problem.depthless_row_is_not_alone
  if row.radius is some(repeated) and repeated != radius { fail Problem.radius_changed }
  if stations.last() is some(above) and depth <= above.depth { fail Problem.not_deeper }
  stations.push(station)
}
