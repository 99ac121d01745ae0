// Reads the header and the rows of a file of angles from their cells. README.md describes the
// columns.

import ./courses { Reading }
import ./csv_cells { find_column, has_word, names_a_unit, needed_column, well_of }
import ./geometry { Length }
import ./lines { FromCells }
import ./problems { CsvColumn, Problem }
import ./units { Unit }

// The position in a row of each column.
pub type Header {
  well: Size,
  depth: Size,
  inclination: Size,
  azimuth: Size,
  unit: Size?,
  width: Size,
}

pub Header is FromCells {
  fn read(cells: [Str]) -> Header {
    header = Header {
      well: needed_column(cells, :well),
      depth: needed_column(cells, :depth),
      inclination: needed_column(cells, :inclination),
      azimuth: needed_column(cells, :azimuth),
      unit: find_column(cells, :unit),
      width: cells.size,
    }

    for position, cell in cells {
      if position == header.unit { continue }
      if has_word(cell, "radius") { fail Problem.radius_in_angles(cell.trim()) }
      if names_a_unit(cell) { fail Problem.other_unit_in_angles(cell.trim()) }
    }

    header
  }
}

pub data Row { well: Str, reading: Reading }

pub fn Header.row(self, cells: [Str]) -> Row {
  well = well_of(cells, @width, @well)
  depth = @depth_in(cells)
  inclination = angle(cells[@inclination], :inclination, 180)
  needs_azimuth = inclination > 0.0 or not cells[@azimuth].trim().is_empty()
  azimuth = if needs_azimuth { angle(cells[@azimuth], :azimuth, 360) } else { 0.0 }
  Row { well, reading: Reading { depth, inclination, azimuth } }
}

fn Header.depth_in(self, cells: [Str]) -> Length {
  cell = filled(cells[@depth], :depth)
  unit = if @unit is some(position) { unit_in(cells[position]) } else { Unit.metres }
  number = unit.parse(cell) else fail Problem.not_a_number(:depth)
  Length.of(number) else fail Problem.negative(:depth)
}

fn unit_in(cell: Str) -> Unit {
  Unit.from_symbol(filled(cell, :unit)) else fail Problem.not_a_unit
}

fn angle(cell: Str, column: CsvColumn, most: Int) -> F64 {
  if filled(cell, column).to_float() is some(degrees) and 0.0 <= degrees <= F64(most) {
    return degrees
  }

  fail Problem.not_an_angle(column, most)
}

fn filled(cell: Str, column: CsvColumn) -> Str {
  text = cell.trim()
  if text.is_empty() { fail Problem.empty(column) }
  text
}
