// What a survey and a file of angles both ask of their cells.

import unicode
import ./problems { CsvColumn, Problem }

// A heading's words are its runs of the letters A to Z, in either case.
pub fn has_word(heading: Str, word: Str) -> Bool {
  heading.bytes.split_where(byte => not byte.is_letter()).any(run => run.equals_no_case_ascii(word))
}

pub fn names_a_unit(heading: Str) -> Bool {
  ["unit", "units", "uom"].any(word => has_word(heading, word))
}

// Returns the position of a column among a header's cells, if it's there.
pub fn find_column(cells: [Str], column: CsvColumn) -> Size? {
  names = cells.map(cell => cell.trim().lower_ascii())
  if names.count(name => name == column.name) > 1 { fail Problem.repeated_column(column) }
  names.find(column.name)
}

pub fn needed_column(cells: [Str], column: CsvColumn) -> Size {
  find_column(cells, column) else fail Problem.missing_column(column)
}

// Checks that a row is as wide as its header, and returns the name that's at `position`.
pub inline fn well_of(cells: [Str], width: Size, position: Size) -> Str {
  if cells.size != width { fail Problem.not_csv(:wrong_cell_count) }
  name = unicode.trim(cells[position])
  if name.is_empty() { fail Problem.empty(:well) }
  name
}
