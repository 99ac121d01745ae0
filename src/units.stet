// The units in which people read and write lengths. The program counts millimetres whichever it is.
//
// A figure is a length as it's shown, counted in its last decimal place: thousandths of a metre, or
// hundredths of a foot.

import ./decimals
import ./geometry { Coordinate, max_length }

pub table Unit | symbol: Str | micrometres: Int {
  metres       | "m"         | 1_000_000
  feet         | "ft"        | 304_800
}

// A hundredth of a foot, in micrometres.
const hundredth = Unit.feet.micrometres / 100

// The symbol may be in either case.
pub fn Unit.from_symbol(text: Str) -> Unit? {
  Unit.all.first_where(unit => text.equals_no_case_ascii(unit.symbol))
}

// Returns the nearest millimetres, or none if the text isn't a number, or is out of range.
pub inline fn Unit.parse(self, text: Str) -> Coordinate? {
  decimals.parse(text, tenths_per_unit: @micrometres / 100)
}

// The greatest length that's in range, as a person would type it.
pub fn Unit.greatest(self) -> Text { @format(@floor_figure(max_length)).without_trailing_zeros() }

// The micrometres that a figure stands for. This has its own statement of how long a foot is.
pub spec fn Unit.length_of(self, figure: Int) -> Int {
  if self is :feet { figure * 304_800 / 100 } else { figure * 1000 }
}

// No whole count of millimetres is halfway between two figures.
pub inline fn Unit.nearest_figure(self, millimetres: Int) -> Int {
  claim 2 * (@length_of(result) - 1000 * millimetres).abs() < @length_of(1)

  match self {
    :metres => millimetres
    :feet => (1000 * millimetres + hundredth / 2).floor_div(hundredth)
  }
}

// Returns the greatest figure that's no more than the length.
pub fn Unit.floor_figure(self, millimetres: Int) -> Int {
  claim @length_of(result) <= 1000 * millimetres < @length_of(result + 1)

  match self {
    :metres => millimetres
    :feet => (1000 * millimetres).floor_div(hundredth)
  }
}

pub fn Unit.format(self, figure: Int) -> Text {
  match self {
    :metres => decimals.format(figure, places: 3)
    :feet => decimals.format(figure, places: 2)
  }
}

// Writes what `format` returns at the end of the cell, which has to have room for it.
pub inline fn Unit.write(self, edit cell: [u8], figure: Int) {
  match self {
    :metres => decimals.write_thousandths(edit cell, figure)
    :feet => {
      text = @format(figure)
      cell[cell.size - text.size..].copy_from(text)
    }
  }
}
