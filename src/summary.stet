// What `pack` tells the user about the field that it has packed.

import system
import ./geometry { Length }
import ./units { Unit }

// A surveyed well that has no survey above this depth.
pub data PartlySurveyed { name: Text, top: Length }

pub data Summary {
  surveyed_count: Size,
  unsurveyed_count: Size,
  size: Size,
  partly_surveyed: List<PartlySurveyed>,  // in order of name
}

pub fn Summary.totals(self) -> Text {
  "Packed {@surveyed_count} surveyed and {@unsurveyed_count} unsurveyed wells into {@size} bytes.\n"
}

pub fn Summary.warnings(self) -> List<Text> {
  @partly_surveyed.map(well => {
    name = system.unquoted_line(well.name)
    "oldbores: {name} has no survey above depth {Unit.metres.format(well.top)}"
  })
}
