// Reads the header and the rows of a survey from their cells. README.md describes the columns.

import ./csv_cells { names_a_unit, needed_column, well_of }
import ./geometry { Coordinate, Length }
import ./lines { FromCells }
import ./problems { CsvColumn, Problem }
import ./units { Unit }

// The position in a row of each column.
pub data Header {
  well: Size,
  radius: Size,
  depth: Size,
  east: Size,
  north: Size,
  elevation: Size,
  width: Size,
}

pub Header is FromCells {
  fn read(cells: [Str]) -> Header {
    header = Header {
      well: needed_column(cells, :well),
      radius: needed_column(cells, :radius),
      depth: needed_column(cells, :depth),
      east: needed_column(cells, :east),
      north: needed_column(cells, :north),
      elevation: needed_column(cells, :elevation),
      width: cells.size,
    }

    for cell in cells {
      if names_a_unit(cell) { fail Problem.unit_in_survey(cell.trim()) }
    }

    header
  }
}

pub data Row {
  well: Str,
  radius: Length?,
  depth: Length?,
  east: Coordinate?,
  north: Coordinate?,
  elevation: Coordinate?,
}

pub fn Header.row(self, cells: [Str]) -> Row {
  Row {
    well: well_of(cells, @width, @well),
    radius: length(cells[@radius], :radius),
    depth: length(cells[@depth], :depth),
    east: number(cells[@east], :east),
    north: number(cells[@north], :north),
    elevation: number(cells[@elevation], :elevation),
  }
}

fn number(cell: Str, column: CsvColumn) -> Coordinate? {
  text = cell.trim()
  if text.is_empty() { return none }
  Unit.metres.parse(text) else fail Problem.not_a_number(column)
}

fn length(cell: Str, column: CsvColumn) -> Length? {
  Length.of(try number(cell, column)) else fail Problem.negative(column)
}
