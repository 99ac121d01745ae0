import random
import unicode
import ./plain_surveys { outcome_of }
import ./samples { header, station }

fn parse_in_blocks(text: [u8], lines_per_block: Size) -> Wells {
  var reader = Reader.new()
  for lines in text.split_inclusive('\n').chunks(lines_per_block) { reader.add_text(concat(lines)) }
  reader.wells()
}

fn parse(text: Str) -> Wells { parse_in_blocks(text, 1000) }

test "agrees with the plain version, however the lines are cut into blocks" (seed: u32) {
  var rng = random.new(seed)
  text = samples.untidy_csv(edit rng)
  expected = outcome_of(() => plain_surveys.parse(text))
  for size in [1, 7, 1000] {
    expect outcome_of(() => parse_in_blocks(text, size)) == expected
  }
}

test "a well's rows needn't be together, or repeat its radius" {
  wells = parse(header + "A,1.5,0,1,2,3\nB,0,5,0,0,0\n A ,,10,1,2,-7\nB,0,6,0,0,-1\n")
  a = Bore {
    radius: 1500,
    stations: [station(0, 1000, 2000, 3000), station(10_000, 1000, 2000, -7000)],
  }

  b = Bore { radius: 0, stations: [station(5000, 0, 0, 0), station(6000, 0, 0, -1000)] }
  expect wells.surveyed == [Well { name: "A", bore: a }, Well { name: "B", bore: b }]
  expect wells.unsurveyed == []
}

test "any kind of space at either end of a name is ignored" {
  space = each(" ", "\t", "\u{b}", "\u{a0}", "\u{2003}", "\u{202f}", "\u{3000}", " \u{a0} ")
  name = each("{space}A", "A{space}", "\"{space}A{space}\"")
  expect parse(header + "A,1,0,0,0,0\n{name},1,5,0,0,-5\n")
    == parse(header + "A,1,0,0,0,0\nA,1,5,0,0,-5\n")
  expect refusal(header + "{space},1,0,0,0,0\n") == "line 2: well is empty"
}

test "a well with no depth or just one station is unsurveyed" {
  wells = parse(header + "Lost,,,,,\nMarked,,,-1,2,\nCollar,2,0,10,20,30\n")
  expect wells.surveyed == []
  expect wells.unsurveyed == [
    Unsurveyed { name: "Lost" },
    Unsurveyed { name: "Marked", location: Location { east: -1000, north: 2000 } },
    Unsurveyed { name: "Collar", location: Location { east: 10_000, north: 20_000 } },
  ]
}

test "a spreadsheet's export, with other columns in another order" {
  wells = parse(
    "\u{feff}Elevation, North,East,Note,Depth,Radius,Well\r\n"
      + "3,2,1,\"one, \"\"line\"\"\",0,4,\"Ames, 1\"\r\n,,,,,,\r\n\r\n0,2,1,,3,4,\"Ames, 1\""
  )

  stations: List<Station> = [station(0, 1000, 2000, 3000), station(3000, 1000, 2000, 0)]
  expect wells.surveyed == [Well { name: "Ames, 1", bore: Bore { radius: 4000, stations } }]
}

test "a spreadsheet whose first row is empty" {
  table = header + "A,1,0,0,0,0\nA,1,5,0,0,-5\n"
  expect parse(",,,,,\n" + table) == parse(table)
}

type EmptyCell = bare | spaces | quoted | no_break_space

table spelling(cell: EmptyCell) -> Str {
  :bare           => ""
  :spaces         => " \t"
  :quoted         => "\"\""
  :no_break_space => "\u{a0}"
}

test "empty rows of any width change nothing, wherever they are" (
  gaps: [List<List<EmptyCell>>; 5],
) {
  rows = [header, "A,1,0,0,0,0\n", "U,,,1,2,\n", "A,,5,0,0,-5\n", ""]
  var text = ""
  for n, row in rows {
    for cells in gaps[n] { text.add(cells.map(cell => spelling(cell)).join(",") + "\n") }
    text.add(row)
  }

  expect parse_in_blocks(text, each(1, 1000)) == parse(rows.join(""))
}

table Note | cell: Str           | is_whole: Bool {
  bare     | `open`              | true
  quoted   | `"cased, 7"" pipe"` | true
  escaped  | `""""`              | true
  ditto    | `"`                 | false
  opening  | `"as above`         | false
  closing  | `7"`                | false
}

table Ending | text: Str {
  lf         | "\n"
  cr_lf      | "\r\n"
  cr         | "\r"
}

test "whatever the notes and line endings, each row is read or the survey is refused" (
  rows: List<(Note, Ending)>,
) {
  is_note_first = each(true, false)
  var text = if is_note_first { "note," + header } else { header.replace("\n", ",note\n") }
  for n, (note, ending) in rows {
    text.add(if is_note_first { "{note.cell},W{n},,,,," } else { "W{n},,,,,,{note.cell}" })
    text.add(ending.text)
  }

  wells = parse_in_blocks(text, each(1, 1000)) catch _ {
    expect rows.any(((note, ending)) => not note.is_whole or ending is :cr)
    return
  }

  expect wells.unsurveyed == List.filled_by(rows.size, n => Unsurveyed { name: "W{n}" })
}

fn refusal(text: Str) -> Text {
  _ = parse(text) catch e { return "{e}" }
  "accepted"
}

test "a bad header is refused" {
  expect refusal(each("", ",,\n \n")) == "line 1: there's no header"
  expect refusal(",,\nwell\n") == "line 2: the header has no column called radius"
  expect refusal("well,depth\n") == "line 1: the header has no column called radius"
  expect refusal("Depth," + header) == "line 1: the header has two columns called depth"
  expect refusal(header) == "accepted"
}

test "a bad row is refused, with its line" {
  open_quote = "a quote isn't closed on its line, and a cell can't have a line break"
  start = header + "A,1,10,0,0,0\nU,,,,,\n"
  (row, reason) = each(
    (",1,0,0,0,0", "well is empty"),
    ("B,,0,0,0,0", "radius is empty"),
    ("A,1,20,,0,0", "east is empty"),
    ("A,1,20,0,,0", "north is empty"),
    ("A,1,20,,,0", "east is empty"),
    ("B,,,5,,", "north is empty"),
    ("A,1,20,0,0,", "elevation is empty"),
    ("A,1,20,0,n/a,0", "north isn't a number from -1000000000 to 1000000000"),
    ("B,-1,0,0,0,0", "radius is negative"),
    ("B,1,-5,0,0,0", "depth is negative"),
    ("A,2,20,0,0,0", "radius isn't the one on this well's first row"),
    ("A,1,10,0,0,0", "depth isn't greater than on this well's last row"),
    (
      "A,1,110,104,0,0.001",
      "this station is farther from the well's last one than their depths allow",
    ),
    ("A,1,,0,0,0", "a row with no depth has to be its well's only row"),
    ("U,1,0,0,0,0", "a row with no depth has to be its well's only row"),
    ("U,,,1,2,", "a row with no depth has to be its well's only row"),
    ("\"B,1,0,0,0,0\nC\",1,0,0,0,0", open_quote),
    ("\"B,1,0,0,0,0\nC,1,0,0,0,0", open_quote),
    ("B,1,0,0,0,\"0", open_quote),
  )

  expect refusal(start + row) == "line 4: {reason}"
}

// A break at the end of a name, a number or an empty cell would otherwise be trimmed away.
test "a line break in any cell of any row is refused, at the line where the cell starts" {
  rows = [",,,,,,", header.trim() + ",note", "A,1,0,0,0,0,", ",,,,,,", "A,1,5,0,0,-5,ok"]
  (broken, column, ending) = (each(0..rows.size), each(0..7), each(Ending.all))
  var text = ""
  for n, row in rows {
    var cells = row.split(',').map(cell => "{cell}")
    if n == broken { cells[column] = "\"{cells[column]}{ending.text}\"" }
    text.add(cells.join(",") + "\n")
  }

  expect refusal(text + "\n".repeat(100)).starts_with("line {broken + 1}: a quote isn't closed")
}

table Part   | text: Str {
  lower      | "z"
  upper      | "Z"
  accented   | "ñ"
  capital    | "Ñ"
  space      | " "
  no_break   | "\u{a0}"
  zero_width | "\u{200b}"
}

type Parts = List<Part> where it.size <= 2

// An unsurveyed well, one with a station and one with a path.
table Rows  | text: Str {
  depthless | "NAME,,,,,\n"
  collar    | "NAME,1,0,0,0,0\n"
  path      | "NAME,1,0,0,0,0\nNAME,,5,0,0,-5\n"
}

// The two names differ only in the middle, so that many pairs are alike.
test "two names are refused if they're alike, and are otherwise two wells" (
  start: Parts,
  middles: (Parts, Parts),
  end: Parts,
  rows: (Rows, Rows),
) {
  spelled =
    [middles.0, middles.1].map(middle => { (start + middle + end).map(part => part.text).join("") })

  (first, second) = (unicode.trim(spelled[0]), unicode.trim(spelled[1]))
  if first == second or first.is_blank() or second.is_blank() { return }
  before = header + rows.0.text.replace("NAME", spelled[0]) + each("", "Other,,,,,\n")
  text = before + rows.1.text.replace("NAME", spelled[1])
  if plain_surveys.words_of(first) == plain_surveys.words_of(second) {
    line = before.count("\n") + 1
    expect refusal(text).starts_with("line {line}: the names \"{second}\" and \"{first}\" differ")
  } else {
    wells = parse(text)
    for name in [first, second] {
      expect wells.surveyed.any(well => well.name == name)
        or wells.unsurveyed.any(well => well.name == name)
    }
  }
}

test "names that have nothing but invisible characters are alike" {
  expect parse(header + "\u{200b},,,1,2,\n").unsurveyed.size == 1
  expect parse(header + "\u{200b},,,1,2,\n\u{ad},,,1,2,\n") fails BadRow {
    line: 3,
    problem: :alike_names(_, _),
  }
}

test "a step is measured once its numbers are rounded to the millimetre" {
  start = header + "A,1,0.0004,0,0,0.0004\n"
  expect refusal(start + "A,1,99.9996,0,0,-104.0004") == "accepted"
  expect parse(start + "A,1,100.0004,0,0,-104.0006") fails BadRow { line: 3, problem: :too_far }
}

test "a row with too few or too many cells is refused" {
  expect parse(header + each("A,1,0,0,0", "A,1,0,0,0,0,5")) fails BadRow {
    line: 2,
    problem: :not_csv(:wrong_cell_count),
  }
}
