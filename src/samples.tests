// Made-up wells, for the tests of several modules.

import random
import ./approach
import ./bores { Bore, Location, Segment, Station, Unsurveyed, Well, Wells, segment_at }
import ./builder { Builder, Runs }
import ./geometry { Length, Point }
import ./packed
import ./roster { Roster }
import ./run_writer { RunWriter }
import ./source { Source }

pub const header = "well,radius,depth,east,north,elevation\n"
pub const angles_header = "well,depth,inclination,azimuth\n"
pub const feet_header = "well,depth,inclination,azimuth,unit\n"

pub fn station(depth: Int, east: Int, north: Int, elevation: Int) -> Station {
  bores.station_at(depth, east, north, elevation) else panic("a test's station is in range")
}

// A path that wanders down from somewhere in a square that's `width` across, on a real map grid.
// It takes steps of about a tenth of that, and may turn level or climb.
pub fn crooked_bore(edit rng: random.Rng, width: Int, station_count: Int) -> Bore {
  step = width / 10
  var east = 500_000_000 + rng.below(width), north = 6_200_000_000 + rng.below(width)
  var elevation = 0, to_east = 0, to_north = 0, to_up = -step
  var stations = List<Station>()
  for index in 0..station_count {
    stations.push(Station { depth: index * step, point: Point { east, north, elevation } })
    to_east += rng.between(-step / 4, step / 4)
    to_north += rng.between(-step / 4, step / 4)
    to_up += rng.between(-step / 4, step / 4)
    (east, north, elevation) = (east + to_east, north + to_north, elevation + to_up)
  }

  Bore { radius: rng.below(step), stations }
}

// The wells have from 2 to 50 stations. Each takes one run in today's format, and from one to four
// in version 1.
pub fn crooked_wells(edit rng: random.Rng, width: Int, count: Size) -> Wells {
  surveyed = List.filled_by(count, number => {
    station_count = rng.between(2, 50)
    Well { name: "Well {number}", bore: crooked_bore(edit rng, width, station_count) }
  })

  located = Unsurveyed { name: "Añil", location: Location { east: -5, north: 6_200_000_000 } }
  Wells { surveyed, unsurveyed: [Unsurveyed { name: "Lost" }, located] }
}

// The same count always gives the same wells.
pub fn field(count: Size) -> Wells {
  var rng = random.new(count)
  crooked_wells(edit rng, 100_000, count)
}

pub fn wells_of(all: Roster) -> List<Unsurveyed> {
  List.filled_by(all.count(), well => Unsurveyed {
    name: all.name(well),
    location: if well < all.located_count() { all.location(well) } else { none },
  })
}

fn one_of(edit rng: random.Rng, choices: [Str]) -> Text { rng.choice(choices) else "" }

// Spells the number in one of several ways, some of which round it.
fn spelled(millimetres: Int, style: Int) -> Text {
  number = F64(millimetres) / 1000.0
  match style {
    0..=4 => number.to_fixed(style)
    5 => "{number}"
    6 => " {number}\t"
    7 => "{number.to_fixed(3)}5"
    else => "{millimetres}e-3"
  }
}

const odd_cells: [Str] = [
  "",
  " ",
  "-",
  ".",
  "-.",
  "5.",
  ".5",
  "-0",
  "+1",
  "1.2.3",
  "1..2",
  "1-2",
  "1.-2",
  "--1",
  "1 2",
  "1:2",
  "1/2",
  "0.0005",
  "00000000012",
  "99999999.999",
  "1000000000",
  "1000000000.001",
  "-7",
  "n/a",
  "é",
  "a\u{0}b",
  "\"",
  "a\"b",
  "\"1\"",
  "\"1\"2",
  "1\r",
  "1,2",
  "1\n",
  "\"1\r\"",
  "\"a\nW0,1,2,3,4,5,6\n\"",
  "\u{feff}W0",
  "\u{a0}",
  "W0",
  "w0",
  "W1 ",
  "W1\u{a0}",
]

// Surveys in any layout that's allowed, in which a well's rows may be apart. About half of them
// have a cell or two that's odd, and most of those are refused.
pub fn untidy_csv(edit rng: random.Rng) -> List<u8> {
  var order: List<Int> = [0, 1, 2, 3, 4, 5, 6]
  if rng.below(2) == 0 { order.pop() }
  if rng.below(2) == 0 { rng.shuffle(edit order) }
  ending = one_of(edit rng, ["\n", "\n", "\r\n"])
  names = [
    "W0",
    "W1",
    "W10",
    "Añil",
    "\"Ames, 1\"",
    "A well whose name is longer than one vector of sixty-four bytes has room for",
  ]
  extra = if rng.below(20) > 0 { "note" } else { one_of(edit rng, ["Community", "depth_UOM"]) }
  titles = ["well", "radius", "depth", "east", "north", "elevation", extra[..]]

  var text = List<u8>(), depths = [0; 6], well = 0
  text.extend(order.map(column => "{titles[column]}").join(",") + ending)
  (style, stay, oddness) = (rng.below(10), 1 + rng.below(60), rng.below(2))
  for line in 0..150 {
    if rng.below(stay) == 0 { well = rng.below(6) }
    radius = if depths[well] == 0 or rng.below(9) > 0 { "{well}.5" } else { "" }
    depths[well] += 2000 + rng.below(50_000)
    numbers = [depths[well], rng.between(-2000, 2000), 6_200_000_000 + line, 900_000 - depths[well]]
    var cells: List<Text> = [names[well], radius]
    for number in numbers {
      cells.push(spelled(number, if style < 9 { style } else { rng.below(9) }))
    }

    cells.push(
      if rng.below(20) > 0 { "ok" } else { one_of(edit rng, ["é", "\"a,\"\"W0,1,2,3,4,5,6\""]) }
    )
    if rng.below(40) == 0 { cells = ["U{line}", "", "", "1", "2", "", ""] }
    if rng.below(100) < oddness { cells[rng.below(7)] = one_of(edit rng, odd_cells) }
    if rng.below(50) == 0 { text.extend(one_of(edit rng, ["", " ", ",,"]) + ending) }
    text.extend(order.map(column => cells[column]).join(",") + ending)
  }

  if rng.below(10) < oddness { text[rng.below(text.size)] = 0xff }
  text.truncate(text.size - rng.below(3))
  text
}

pub fn encode(wells: Wells) -> List<u8> {
  var all = Runs(), writer = RunWriter(), file = Builder()
  for well in wells.surveyed {
    all.add(edit writer, well.name, well.bore.radius, well.bore.stations)
  }

  file.add(all)
  file.finish(wells.surveyed.size, wells.unsurveyed)
  file.into_unsaved()
}

// Puts each well together again from its runs, which are in order of depth if its stations are.
pub fn unpack_all(file: [u8]) -> Wells {
  stored = Source.loaded(file.list())
  opened = packed.open(stored)
  var pieces = List<(Text, Length, List<Station>)>()
  for leaf in opened.tree.find(_ => true) {
    var stations = List<Station>()
    (name, radius) = opened.read_run(leaf, edit stations)
    pieces.push((name, radius, stations))
  }

  pieces.sort_by(((name, _, run)) => (name[..], run[0].depth))
  var surveyed = List<Well>()
  for (name, radius, run) in pieces {
    if edit surveyed.last() is some(well) and well.name == name {
      expect well.bore.radius == radius and well.bore.stations.last() == run[0]
      well.bore.stations.extend(run[1..])
    } else {
      surveyed.push(Well { name, bore: Bore { radius, stations: run } })
    }
  }

  expect opened.surveyed_count == surveyed.size
  Wells { surveyed, unsurveyed: wells_of(opened.unsurveyed_wells()) }
}

pub fn in_file_order(wells: Wells) -> Wells {
  Wells {
    surveyed: wells.surveyed.sorted_by(well => copy well.name),
    unsurveyed: wells.unsurveyed.sorted_by(well => (well.location is none, copy well.name)),
  }
}

// Measures to every segment.
pub fn plain_map_distance(planned: [Station], location: Location) -> Size {
  flat = planned.map(at => Station { depth: 0, point: Point { ..at.point, elevation: 0 } })
  place = Station {
    depth: 0,
    point: Point { east: location.east, north: location.north, elevation: 0 },
  }

  dot = Segment { top: place, bottom: place }
  distances = List.filled_by(flat.size - 1, n => approach.between(segment_at(flat, n), dot))
  (distances.min() else panic("a plan has a segment")).millimetres()
}
