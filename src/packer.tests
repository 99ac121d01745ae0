import crc
import random
import ./bores { Bore, Well, Wells }
import ./plain_surveys { Outcome, outcome_of }
import ./problems { BadRow, Problem }
import ./samples { angles_header, header }
import ./units { Unit }

// Does what main does with a large file, with blocks of a few lines.
fn pack_and_unpack(text: [u8], lines_per_block: Size) -> Wells {
  var packer = Packer(), file = List<u8>()
  for lines in text.split_inclusive('\n').chunks(lines_per_block) {
    if packer.reader.header() is some(known) {
      packer.add_block(pack_block(concat(lines), known))
    } else {
      packer.add_text(concat(lines))
    }

    packer.file.save_pieces(100, piece => file.extend(piece))
  }

  (rest, summary) = packer.finish()
  file.extend(rest)
  expect file.load_le32(file.size - 4) == crc.crc32c(0, file[..file.size - 4])
  wells = samples.unpack_all(file)
  expect summary == Summary {
    surveyed_count: wells.surveyed.size,
    unsurveyed_count: wells.unsurveyed.size,
    size: file.size,
    partly_surveyed: wells.surveyed
      .map(well => PartlySurveyed { name: well.name, top: well.bore.stations[0].depth })
      .filter(well => well.top > 0),
  }

  wells
}

fn packed_outcome(text: [u8], lines_per_block: Size) -> Outcome {
  outcome_of(() => pack_and_unpack(text, lines_per_block))
}

fn check(text: [u8], block_sizes: [Size]) {
  expected = outcome_of(() => samples.in_file_order(plain_surveys.parse(text)))
  for size in block_sizes { expect packed_outcome(text, size) == expected }
}

test "packs what the plain reader reads, however the lines are cut into blocks" (seed: u32) {
  var rng = random.new(seed)
  check(samples.untidy_csv(edit rng), [2, 50, 1000])
}

type PieceSize = Int where 1 <= it <= 3 * max_segments / 2

test "joins pieces of any size, packed or not" (pieces: [(Bool, Bool, PieceSize); 5]) {
  var text: Text = header, depth = 0, names = Set<Bool>()
  for n, (is_first_well, has_radius, size) in pieces {
    radius = if names.add(is_first_well) or has_radius { "2" } else { "" }
    for _ in 0..size {
      depth += 1
      text.add("{is_first_well},{radius},{depth},{n},0,{-depth}\n")
    }
  }

  check(text, [100, 2000])
}

// The row may come while its well is on the fast path, is being joined up or has been put to rest.
test "a row that disagrees with its well is refused, however many came before it" {
  count = each(1, 2, min_stations, max_segments + 1)
  rows = List.filled_by(count, n => "A,2,{n},0,0,{-n}\n").join("")
  between = each("", "B,,,,,\n")
  (row, problem) = each(
    ("A,3,999,0,0,0\n", Problem.radius_changed),
    ("A,2,{count - 1},0,0,0\n", Problem.not_deeper),
    ("A,2,{count},5,0,{-count}\n", Problem.too_far),
    ("A,,,,,\n", Problem.depthless_row_is_not_alone),
    ("a,2,{count},0,0,{-count}\n", Problem.alike_names("a", "A")),
  )

  before = header + rows + between
  expect packed_outcome(before + row + "\n".repeat(100), each(2, 1000))
    == :refused(BadRow { line: before.count("\n") + 1, problem })
}

// Steps whose lengths are whole numbers.
table Direction | parts: [Int; 3] | length: Int {
  straight      | [1, 0, 0]       | 1
  flat          | [3, 4, 0]       | 5
  slanted       | [2, 3, 6]       | 7
}

table Stretch | count: Int {
  one         | 1
  two         | 2
  packed      | min_stations
  full        | max_segments + 1
}

type Scale = Int where 3002 <= it <= 100_000_000_000

// Rows that go straight down from a station, a metre at a time.
fn rows_from(depth: Int, point: [Int; 3], count: Int) -> Text {
  rows = List.filled_by(count, n => {
    numbers = [depth + 1000 * n, point[0], point[1], point[2] - 1000 * n]
    "A,2,{numbers.map(number => Unit.metres.format(number)).join(",")}\n"
  })

  rows.join("")
}

test "a step of any size and direction needs just the depth that the rule says, wherever it is" (
  direction: Direction,
  scale: Scale,
  turn: u8,
  is_negative: [Bool; 3],
  above: Stretch,
  below: Stretch,
  is_apart: Bool,
) {
  least_gain = ((scale * direction.length - 3000) * 100).ceil_div(101)
  drop = 1000 * (above.count - 1)
  var point = [0, 0, -drop]
  for k in 0..3 {
    point[k] += direction.parts[(k + Int(turn)) % 3] * if is_negative[k] { -scale } else { scale }
  }

  start = header + "B,,,,,\n" + rows_from(0, [0, 0, 0], above.count)
  before = start + if is_apart { "C,,,,,\n" } else { "" }
  for gain in [least_gain, least_gain - 1] {
    text = before + rows_from(drop + gain, point, below.count) + "D,,,,,".pad_end(100)
    for size in [2, 40, 1000] {
      match packed_outcome(text, size) {
        :accepted(wells) => {
          expect gain == least_gain
          expect wells.surveyed[0].bore.stations.size == above.count + below.count
        }
        :refused(row) => expect gain < least_gain and row.line == before.count("\n") + 1
      }
    }
  }
}

test "a byte-order mark in a name is kept, even at the start of a block" {
  check(header + "\u{feff}A,,,,,\"\"\n", [1, 2])
}

// How many rows of angles a well has, or 0 if it's given by positions.
type RowCount = Int where 0 <= it <= 40

test "every well is packed with all its stations, or is unsurveyed" (counts: [RowCount; 6]) {
  var usual: Text = header, table: Text = angles_header
  for n, count in counts {
    usual.add("W{n},2,0,{n},0,0\n")
    if count == 0 { usual.add("W{n},2,9,{n},0,-9\n") }
    for row in 0..count { table.add("W{n},{50 * row},{10 * n},{row * 9}\n") }
  }

  var packer = Packer(), reader = angles.Reader()
  packer.add_text(usual)
  reader.add_text(table, packer.reader)
  wells = reader.finish()
  for some_wells in wells.chunks(4) { packer.add_courses(pack_courses(some_wells)) }

  var expected = plain_surveys.parse(usual)
  for well in wells {
    if well.course.stations().size == 1 { continue }
    expected.unsurveyed.retain(other => other.name != well.name)
    bore = Bore { radius: well.course.radius(), stations: well.course.stations() }
    expected.surveyed.push(Well { name: well.name, bore })
  }

  expect expected.unsurveyed.size == counts.count(count => count == 1)
  expect samples.unpack_all(packer.finish().0) == samples.in_file_order(expected)
}

test "a well's rows aren't taken for one start once they've been packed" {
  rows = rows_from(0, [0, 0, 0], each(2, min_stations, max_segments + 1))
  var packer = Packer()
  packer.add_text(header + "B,,,,,\n" + rows + each("", "C,,,,,\n"))
  expect packer.reader.start_of("A") fails :several_starts
}
