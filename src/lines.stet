// Cuts a block of CSV into lines, and a line into a header's or a row's cells, under the rules that
// every input shares.

import csv
import system
import ./problems { BadRow, Problem }

// Returns the line that starts at `start`, without its ending, and where the next one starts.
pub inline fn line_at(text: [u8], start: Size) -> ([u8], Size) {
  end = start + text[start..].find_or_end('\n')
  has_ending = end < text.size
  line = text[start..end - Int(has_ending and end > start and text[end - 1] == '\r')]
  (line, end + Int(has_ending))
}

// Each kind of file has its own header.
pub trait FromCells { read(cells: [Str]) -> Self fails Problem }

// Counts a file's lines. The first that isn't blank is its header, and the later ones are its rows.
pub unique type LineReader<Header: FromCells + Owned> {
  splitter: Splitter,
  pub readonly header: Header?,
  pub count: Size = 0,
}

// With a header, it starts at a row in the middle of a file.
pub fn LineReader.new<Header: FromCells + Owned>(take header: Header?) -> LineReader<Header> {
  LineReader { splitter: Splitter(is_past_first_line: header is not none), header }
}

// If the line is a row, passes on the header, the row's cells and the line's number. Fails with a
// BadRow. `cells` is scratch space.
pub inline fn LineReader.add(
  edit self,
  line: [u8],
  edit cells: List<Str>,
  add_row: fn(Header, [Str], Size) fails Problem,
) {
  from line

  @count += 1
  @splitter.split(line, edit cells, row => {
    match @header {
      some(header) => add_row(header, row, @count)
      none => @header = Header.read(row)
    }
  }) catch problem {
    fail BadRow { line: @count, problem }
  }
}

// Call this once the whole file has been read.
pub fn LineReader.needed_header(self) -> read Header {
  @header else fail BadRow { line: 1, problem: :no_header }
}

// Each line is a row. Only those that need it go through `quoted`.
unique type Splitter { quoted: csv.LineReader, is_past_first_line: Bool }

fn Splitter.new(is_past_first_line: Bool) -> Splitter {
  var quoted = csv.line_reader(',')
  quoted.max_row_bytes = system.no_limit

  // The library drops a byte-order mark from the first line that it's given.
  if is_past_first_line { _ = quoted.add_line("") }
  Splitter { quoted, is_past_first_line }
}

// Passes on the line's cells, unless they're all blank.
inline fn Splitter.split(
  edit self,
  line: [u8],
  edit cells: List<Str>,
  add: fn([Str]) fails Problem,
) {
  from line

  if @is_past_first_line and split_at_commas(line, edit cells) {
    if not are_blank(cells) { add(cells) }
    return
  }

  // A crash can leave zeros over some rows, which would otherwise pass for part of one cell.
  if line.has(0) { fail Problem.zero_byte }

  // No cell may have a line break, or two stray quotes would turn the rows between them into one
  // cell.
  @is_past_first_line = true
  match @quoted.add_line(line) {
    :need_input => if @quoted.is_mid_row() { fail Problem.line_break_in_quotes }
    :invalid(kind) => fail Problem.not_csv(kind)
    :row => {
      if line.has('\r') { fail Problem.line_break_in_quotes }
      unquoted = @quoted.row.map(cell => cell[..])
      if not are_blank(unquoted) { add(unquoted) }
    }
  }
}

const needs_care = ascii_set("\"\r\u{0}")

// Returns false unless the line's cells are simply what's between its commas.
fn split_at_commas(line: [u8], edit cells: List<Str>) -> Bool {
  from line

  text = line.utf8() else return false
  if line.find_in(needs_care) is not none { return false }
  cells.clear()
  for cell in text.split(',') { cells.push(cell) }
  true
}

fn are_blank(cells: [Str]) -> Bool { cells.all(cell => cell.is_blank()) }
