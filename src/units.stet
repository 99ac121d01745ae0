// The unit of a report and of its limit. The search counts millimetres whichever it is.
//
// A figure is a length as it's shown, counted in its last decimal place: thousandths of a metre, or
// hundredths of a foot.

import ./geometry { Coordinate }
import ./metres

pub table Unit | symbol: Str {
  metres       | "m"
  feet         | "ft"
}

// A hundredth of a foot, in micrometres.
const hundredth = 3048

// Returns the nearest millimetres, or none if the text isn't a number, or is out of range.
pub fn Unit.parse(self, text: Str) -> Coordinate? {
  match self {
    :metres => metres.parse(text)
    :feet => metres.parse_feet(text)
  }
}

// The micrometres that a figure stands for. This has its own statement of how long a foot is.
pub spec fn Unit.length_of(self, figure: Int) -> Int {
  if self is :feet { figure * 304_800 / 100 } else { figure * 1000 }
}

// No whole count of millimetres is halfway between two figures.
pub inline fn Unit.nearest_figure(self, millimetres: Int) -> Int {
  claim 2 * (@length_of(result) - 1000 * millimetres).abs() < @length_of(1)

  match self {
    :metres => millimetres
    :feet => (1000 * millimetres + hundredth / 2).floor_div(hundredth)
  }
}

// Returns the greatest figure that's no more than the length.
pub fn Unit.floor_figure(self, millimetres: Int) -> Int {
  claim @length_of(result) <= 1000 * millimetres < @length_of(result + 1)

  match self {
    :metres => millimetres
    :feet => (1000 * millimetres).floor_div(hundredth)
  }
}

pub fn Unit.format(self, figure: Int) -> Text {
  match self {
    :metres => metres.format(figure)
    :feet => {
      sign = if figure < 0 { "-" } else { "" }
      "{sign}{figure.abs() / 100}.{(figure.abs() % 100).zero_pad(2)}"
    }
  }
}

// Writes what `format` returns at the end of the cell, which has to have room for it.
pub inline fn Unit.write(self, edit cell: [u8], figure: Int) {
  match self {
    :metres => metres.write(edit cell, figure)
    :feet => {
      text = @format(figure)
      cell[cell.size - text.size..].copy_from(text)
    }
  }
}
