// The plain version of surveys.stet, which takes a line at a time and leaves the CSV to the
// library.

import big { Integer }
import csv
import system
import unicode
import ./bores { Bore, Location, Station, Unsurveyed, Well, Wells }
import ./geometry { Coordinate, Length, Point }
import ./problems { BadRow, CsvColumn, Problem }

// Earlier releases accepted stations that are any distance apart, which `allows_jumps` still does.
pub fn parse(text: [u8], allows_jumps: Bool = false) -> Wells {
  var reader = Reader.new(allows_jumps)
  for n, line in text.lines() {
    reader.add_line(line) catch problem { fail BadRow { line: n + 1, problem } }
  }

  reader.finish()
}

// What a reader makes of a survey, so that two can be compared even where they refuse it.
pub type Outcome = accepted(Wells) | refused(BadRow)

pub fn outcome_of<E>(read_wells: fn() -> Wells fails E | BadRow) -> Outcome {
  Outcome.accepted(read_wells()) catch BadRow(row) { :refused(row) }
}

// What the rows so far say of one well.
type Draft = depthless(Location?) | started(radius: Length, stations: List<Station>)

// The position in a row of each of a survey's columns, which are CsvColumn's first six.
type Header { positions: List<Int>, width: Size }

unique type Reader {
  rows: csv.LineReader,
  header: Header?,
  drafts: Map<Text, Draft>,
  allows_jumps: Bool,
}

fn Reader.new(allows_jumps: Bool) -> Reader {
  var rows = csv.line_reader(',')
  rows.max_row_bytes = system.no_limit
  Reader { rows, header: none, drafts: Map(), allows_jumps }
}

fn Reader.add_line(edit self, line: [u8]) {
  if line.has(0) { fail Problem.zero_byte }
  match @rows.add_line(line) {
    :need_input => if @rows.end() is :invalid(_) { fail Problem.line_break_in_quotes }
    :invalid(kind) => fail Problem.not_csv(kind)
    :row => @add_row()
  }
}

// Returns the wells in the order of their first rows.
fn Reader.finish(take self) -> Wells {
  if @header is none { fail BadRow { line: 1, problem: :no_header } }
  sort_out(take @drafts)
}

// One station doesn't say where a well goes, so such a well counts as unsurveyed.
fn sort_out(take drafts: Map<Text, Draft>) -> Wells {
  var wells = Wells { surveyed: [], unsurveyed: [] }
  for name, draft in take drafts {
    match take draft {
      :started(radius, stations) if stations.size >= 2 =>
        wells.surveyed.push(Well { name, bore: Bore { radius, stations } })
      :started(_, stations) => {
        location = Location { east: stations[0].point.east, north: stations[0].point.north }
        wells.unsurveyed.push(Unsurveyed { name, location })
      }
      :depthless(location) => wells.unsurveyed.push(Unsurveyed { name, location })
    }
  }

  wells
}

fn Reader.add_row(edit self) {
  if @rows.row.any(cell => cell.has('\r')) { fail Problem.line_break_in_quotes }
  if @rows.row.all(cell => cell.is_blank()) { return }
  header = @header else {
    @header = Header.read(@rows.row)
    return
  }

  add_to_drafts(edit @drafts, header.row(@rows.row), @allows_jumps)
}

fn Header.read(cells: [Text]) -> Header {
  names = cells.map(cell => cell.trim().lower_ascii())
  var positions = List<Int>()
  for column in [CsvColumn.well, :radius, :depth, :east, :north, :elevation] {
    if names.count(name => name == column.name) > 1 { fail Problem.repeated_column(column) }
    positions.push(names.find(column.name) else fail Problem.missing_column(column))
  }

  for position, name in names {
    if positions.has(position) { continue }
    spaced = Text.from_chars(name.char_list().map(c => if c is 'a'..='z' { c } else { ' ' }))
    if spaced.words().any(word => word == "unit" or word == "units" or word == "uom") {
      fail Problem.unit_in_survey(cells[position].trim())
    }
  }

  Header { positions, width: cells.size }
}

data Row {
  well: Str,
  radius: Length?,
  depth: Length?,
  east: Coordinate?,
  north: Coordinate?,
  elevation: Coordinate?,
}

fn Header.row(self, cells: [Text]) -> Row {
  if cells.size != @width { fail Problem.not_csv(:wrong_cell_count) }
  well = unicode.trim(cells[@positions[Int(CsvColumn.well)]])
  if well.is_empty() { fail Problem.empty(:well) }

  Row {
    well,
    radius: @length(cells, :radius),
    depth: @length(cells, :depth),
    east: @number(cells, :east),
    north: @number(cells, :north),
    elevation: @number(cells, :elevation),
  }
}

fn Header.number(self, cells: [Text], column: CsvColumn) -> Coordinate? {
  cell = cells[@positions[Int(column)]].trim()
  if cell.is_empty() { return none }
  nearest_millimetres(cell, 1_000_000) else fail Problem.not_a_number(column)
}

// Works out a length as an exact fraction, given the micrometres in its unit. The float is only
// there to say whether it's spelled as a number.
pub fn nearest_millimetres(text: Str, micrometres: Int) -> Coordinate? {
  _ = try text.to_float()
  lower = text.lower_ascii()
  (mantissa, exponent) = lower.cut('e')
  digits = try Integer.parse_decimal(mantissa.replace(".", "").trim_prefix("+"))
  power = try (exponent else "0").to_int()
  places = 3 + (mantissa.cut('.').1 else "").size - power
  ten = Integer.from_int(10)
  numerator = digits.mul_int(micrometres).mul(ten.pow(max(0, -places)))
  rounded = try numerator.div_rounded(ten.pow(max(0, places)), :half_up)
  Coordinate.of(try rounded.to_int())
}

fn Header.length(self, cells: [Text], column: CsvColumn) -> Length? {
  Length.of(try @number(cells, column)) else fail Problem.negative(column)
}

// Half a location is a mistake, and not an unknown one.
fn Row.location(self) -> Location? {
  if @east is none and @north is none { return none }
  Location {
    east: @east else fail Problem.empty(:east),
    north: @north else fail Problem.empty(:north),
  }
}

const invisible = "\u{ad}\u{200b}\u{200c}\u{200d}\u{2060}\u{feff}"

const white_space = "\t\n\u{b}\u{c}\r \u{85}\u{a0}\u{1680}\u{2000}\u{2001}\u{2002}\u{2003}"
  + "\u{2004}\u{2005}\u{2006}\u{2007}\u{2008}\u{2009}\u{200a}\u{2028}\u{2029}\u{202f}\u{205f}\u{3000}"

// Names are alike if these are the same.
pub fn words_of(name: Str) -> List<Text> {
  visible = name.char_list().filter(c => not invisible.char_list().has(c))
  words = visible.split_where(c => white_space.char_list().has(c))
  words.filter(word => not word.is_empty()).map(word => Text.from_chars(word).lower_ascii())
}

fn check_name(drafts: Map<Text, Draft>, name: Str) {
  if drafts.has(name) { return }
  for earlier, _ in drafts {
    if words_of(earlier) == words_of(name) { fail Problem.alike_names(name, earlier) }
  }
}

fn add_to_drafts(edit drafts: Map<Text, Draft>, row: Row, allows_jumps: Bool) {
  depth = row.depth else {
    check_name(drafts, row.well)
    if drafts.has(row.well) { fail Problem.depthless_row_is_not_alone }
    drafts[row.well] = :depthless(row.location())
    return
  }

  Location { east, north } = row.location() else fail Problem.empty(:east)
  elevation = row.elevation else fail Problem.empty(:elevation)
  station = Station { depth, point: Point { east, north, elevation } }

  check_name(drafts, row.well)
  edit draft = drafts.get(row.well) else {
    drafts[row.well] = :started(row.radius else fail Problem.empty(:radius), [station])
    return
  }

  :started(radius, stations) = edit draft else fail Problem.depthless_row_is_not_alone
  if row.radius is some(repeated) and repeated != radius { fail Problem.radius_changed }
  above = stations[stations.size - 1]
  if depth <= above.depth { fail Problem.not_deeper }
  if is_jump(above, station) and not allows_jumps { fail Problem.too_far }
  stations.push(station)
}

// Whether the distance is more than 1.01 times the gain in depth, plus 3 m.
fn is_jump(top: Station, bottom: Station) -> Bool {
  (a, b) = (top.point, bottom.point)
  moves = [a.east - b.east, a.north - b.north, a.elevation - b.elevation]
  hundredths = i128(bottom.depth - top.depth) * 101 + 300_000
  moves.sum(n => i128(n) * n) > hundredths * hundredths / 10_000
}
