// Which CSV files are refused, and which file and line are blamed.

import server/scenarios { CommandResult, read_file, run_command, write_file }
import ./samples { angles_header, header }
import ./scenes {
  alike, check_refusal, large_csv, older_file, open_quote, pack_angles, refused, wells_csv,
  with_mixed_field, with_packed_field, with_tool,
}

// ## Bad and missing files

test "pack writes nothing if the surveys are bad or missing" with scenarios {
  with_tool(() => {
    write_file("bad.csv", header + "A,1,0,0,0,0\nA,1,ten,0,0,0\n")
    expect run_command("pack bad.csv -o field")
      == refused("bad.csv: line 3: depth isn't a number from -1000000000 to 1000000000")
    expect run_command("pack none.csv -o field") == refused("none.csv: no such file or folder")
    expect read_file("field") is none
  })
}

test "pack writes nothing if the angles are missing" with scenarios {
  with_mixed_field(() => {
    expect run_command("pack wells.csv -o new --angles none.csv")
      == refused("none.csv: no such file or folder")
    expect read_file("new") is none
  })
}

test "pack writes nothing if a row of angles is bad, and names its line" with scenarios {
  (more, angles, message) = each(
    ("", "Harper 1,100,5,40\nAmes 7,100,5.001,40\n", "line 3: a well's first angles have to be"),
    ("", "Ames 7,0,0,\nAmes 7,100,2,40\nAMES 7,200,4,40\n", alike(4, "AMES 7", "Ames 7")),
    (
      "Ames 7,,100,-200,6,-100\n",
      "Harper 1,100,0,\nAmes 7,100,0,\nAmes 7,200,3,40\n",
      "line 3: this well has several rows",
    ),
    (
      "",
      "Harper 1,0,0,\nHarper 1,300,90,350\nHarper 1,600,90,109\nHarper 1,900,90,230\n",
      "line 5: the well turns by more than 120 degrees",
    ),
    ("", "Harper 1,0,90,90\nHarper 1,1e9,90,90\n", "line 3: the path leaves the range"),
  )

  with_tool(() => {
    write_file("field", older_file)
    write_file("wells.csv", header + "Harper 1,2,0,10,0,0\nAmes 7,3,0,-200,6,0\n" + more)
    write_file("angles.csv", angles_header + angles)
    printed = run_command(pack_angles)
    expect printed.exit_code == 1 and printed.stdout == ""
    expect printed.stderr.starts_with("oldbores: angles.csv: {message}")
    expect read_file("field") == older_file
  })
}

// ## Quotes

test "ditto marks don't swallow the rows between them" with scenarios {
  dittos = """
    well,radius,depth,east,north,elevation,notes
    Ames 7,2,0,20,0,0,cased
    Ames 7,,1000,20,0,-1000,"
    Harper 1,2,0,1,0,0,open
    Harper 1,,1000,1,0,-1000,"

    """

  check_refusal(dittos, "line 3: {open_quote}")
  with_packed_field(() => {
    write_file("plan.csv", dittos)
    expect run_command("near field plan.csv --within 30")
      == refused("plan.csv: line 3: {open_quote}")
  })
}

// ## Names

// Crossing comes near only between its second and third rows.
test "a no-break space after a name doesn't cut the well in two" with scenarios {
  with_packed_field(() => {
    expected = run_command("near field plan.csv --within 0")
    expect expected.stdout.contains("MAY COLLIDE")

    write_file("pasted.csv", wells_csv.replace("Crossing,,200", "Crossing\u{a0},2,200"))
    expect run_command("pack pasted.csv -o field").exit_code == 0
    expect run_command("near field plan.csv --within 0") == expected
  })
}

test "a well that's spelled in two ways isn't cut in two" with scenarios {
  surveys = """
    Ames 7,2,500,-100,0,-400
    Ames 7,2,560,-40,0,-400
    AMES 7,2,640,40,0,-400
    AMES 7,2,700,100,0,-400

    """

  check_refusal(header + surveys, alike(4, "AMES 7", "Ames 7"))
}

test "a surveyed well's name can't be like an unsurveyed one's" with scenarios {
  pasted = "\u{200b} Old\u{a0} Mill"
  surveys = """
    Old Mill,,,85,40,
    Harper 1,2,0,50,0,0
    Harper 1,,300,50,0,-300
    {pasted},2,0,85,40,0
    {pasted},,300,85,40,-300

    """

  check_refusal(header + surveys, alike(5, pasted, "Old Mill"))
}

// ## Stations that are too far apart

const too_far = "this station is farther from the well's last one than their depths allow"

test "a mistyped station doesn't take a well away from the plan" with scenarios {
  surveys = """
    Harper 1,2,0,40,0,0
    Harper 1,,300,40,0,-300
    Harper 1,,400,1001,0,-392
    Harper 1,,500,40,0,-484

    """

  check_refusal(header + surveys, "line 4: {too_far}")
}

test "a gain of 100 m doesn't allow 104.001 m, even if the rows are apart" with scenarios {
  surveys = """
    Ames 7,2,0,20,0,0
    Harper 1,2,0,50,0,0
    Harper 1,,300,50,0,-300
    Ames 7,,100,20,0,-104.001

    """

  check_refusal(header + surveys, "line 5: {too_far}")
}

// Each well moves 104 m in 100 m of hole.
test "surveys just inside the rules are accepted, and a mistyped plan isn't" with scenarios {
  surveys = [
    `well,radius,depth,east,north,elevation,notes`,
    `Ames 1 1,2,0,20,0,0,"cased, 7"" pipe"`,
    `Ames 11,2,0,64.4,0,-100,`,
    `Ames 1 1,,100,20,0,-104,""""`,
    `Ames 11 ,,100,2,0,-183.2,open`,
  ]

  with_tool(() => {
    write_file("wells.csv", surveys.join("\n"))
    expect run_command("pack wells.csv -o field")
      == CommandResult { stdout: "Packed 2 surveyed and 0 unsurveyed wells into 125 bytes.\n" }

    write_file("plan.csv", header + "Relief 1,1,0,0,0,0\nRelief 1,,1000,0,0,-1000\n")
    expect run_command("near field plan.csv --within 30") == CommandResult {
      stdout: """
        Surveyed wells with a clearance of 30.000 m or less: 2 of 2

        well      clearance  distance  plan depth  well depth
        Ames 11      -1.000     2.000     183.200     100.000  MAY COLLIDE
        Ames 1 1     17.000    20.000       0.000       0.000

        Unsurveyed wells, which could not be checked: 0

        """,
    }

    write_file("slipped.csv", header + "Relief 1,1,0,0,0,0\nRelief 1,,100,0,0,-1000\n")
    expect run_command("near field slipped.csv --within 30")
      == refused("slipped.csv: line 3: {too_far}")
  })
}

// ## Four sound inputs, for the tests below to spoil

table Input   | file: Str         | command: Str {
  surveys     | "wells.csv"       | pack_angles
  angles      | "angles.csv"      | pack_angles
  plan        | "plan.csv"        | "near field plan.csv --within 30"
  plan_angles | "plan-angles.csv" | "near field start.csv --angles plan-angles.csv --within 30"
}

// Each input is sound, and has this note on every row. There are enough rows for the fast path.
fn with_noted_inputs(note: Str, scene: fn()) {
  positions = List.filled_by(9, n => "A,2,{10 * n},0,0,{-10 * n},{note}\n").join("")
  angles = List.filled_by(9, n => "B,{10 * n},0,0,{note}\n").join("")
  (usual, angled) = (header.replace("\n", ",note\n"), angles_header.replace("\n", ",note\n"))
  with_tool(() => {
    write_file("wells.csv", usual + positions + "\nB,2,0,9,0,0,{note}\n")
    write_file("plan.csv", usual + positions)
    write_file("start.csv", header + "B,1,0,0,0,0\n")
    for name in ["angles.csv", "plan-angles.csv"] { write_file(name, angled + angles) }
    expect run_command(pack_angles).exit_code == 0
    scene()
  })
}

// ## Zero bytes

const zero_byte = "there's a zero byte, so the file is damaged or isn't UTF-8"

// The zeros cover the row where Harper 1 meets the plan, and join two notes into one.
test "zero bytes don't swallow the rows under them" with scenarios {
  surveys = "well,radius,depth,east,north,elevation,note\n"
    + "Harper 1,2,0,100,0,0,ca{"\u{0}".repeat(29)}pen\nHarper 1,2,1000,100,0,-960,open\n"
  check_refusal(surveys, "line 2: {zero_byte}")
}

test "one zero byte is refused in the middle of a well's regular rows" with scenarios {
  rows = List.filled_by(12, n => {
    "Ames 7,2,{30 * n},20,0,{-30 * n},gyro{if n == 5 { "\u{0}" } else { " " }}1974\n"
  })

  check_refusal(header.replace("\n", ",note\n") + rows.join(""), "line 7: {zero_byte}")
}

type ZeroCount = Int where 1 <= it <= 60

test "zeros anywhere in any input are refused, at the line where they start" (
  input: Input,
  is_quoted: Bool,
  place: u16,
  count: ZeroCount,
) with scenarios {
  with_noted_inputs(if is_quoted { "\"gyro, of 1974\"" } else { "gyro survey of 1974" }, () => {
    expect run_command(input.command).exit_code == 0
    var text = scenarios.read_file_bytes(input.file) else panic("each input is written")
    start = Int(place) % (text.size + 1)
    text.grow_to(start + count, 0)
    text[start..start + count].fill(0)
    write_file(input.file, text)
    line = text[..start].count(byte => byte == '\n') + 1
    expect run_command(input.command) == refused("{input.file}: line {line}: {zero_byte}")
  })
}

test "zeros in a large file are refused, wherever a block starts" with scenarios {
  text = large_csv()
  start = each(1, 2) * block_size + each(-1, 0)
  count = each(1, 4096, 2 * block_size)
  line = text[..start].count("\n") + 1
  damaged = text[..start] + "\u{0}".repeat(count) + text[start + count..]
  check_refusal(damaged, "line {line}: {zero_byte}")
}

// ## Headings

fn ignored(heading: Str, advice: Str) -> Text {
  "line 1: the column \"{heading}\" would be ignored: {advice}"
}

const survey_unit_advice = "give this file's lengths in metres, and remove or rename the column"

const angles_unit_advice = "give each depth's unit, m or ft, in one column called just unit, "
  + "and remove or rename any other"

const radius_advice = "give each well's largest radius in the other file, in metres, "
  + "and remove or rename the column"

test "a survey in feet isn't read as metres" with scenarios {
  surveys = """
    well,radius,depth,east,north,elevation,Unit
    Ames 7,6,0,100,0,0,ft
    Ames 7,,500,100,0,-500,ft

    """

  check_refusal(surveys, ignored("Unit", survey_unit_advice))
}

test "angles in feet aren't read as metres, and a radius among them isn't dropped" with scenarios {
  (east, angles, message) = each(
    (
      -200,
      "units\nAmes 7,0,0,,ft\nAmes 7,1500,0,,ft\nAmes 7,2500,90,90,ft\nAmes 7,3000,90,90,ft\n",
      ignored("units", angles_unit_advice),
    ),
    (40, "radius\nAmes 7,0,0,,2\nAmes 7,900,0,,45\n", ignored("radius", radius_advice)),
  )

  with_tool(() => {
    write_file("wells.csv", header + "Ames 7,2,0,{east},0,0\n")
    write_file("angles.csv", "well,depth,inclination,azimuth," + angles)
    expect run_command(pack_angles) == refused("angles.csv: {message}")
    expect read_file("field") is none
  })
}

// A heading is made of these words, with something between them that isn't a letter from A to Z.
table Word  | text: Str   | is_unit: Bool {
  unit      | "unit"      | true
  units     | "Units"     | true
  uom       | "UOM"       | true
  radius    | "raDius"    | false
  community | "Community" | false
  united    | "united"    | false
  joined    | "depthUnit" | false
  radii     | "radiuses"  | false
}

table Gap  | text: Str {
  space    | " "
  no_break | "\u{a0}"
  score    | "_"
  bracket  | "["
  digit    | "2"
  accent   | "é"
  comma    | ","
}

type Parts = List<(Word, Gap)> where 1 <= it.size <= 3

// Returns why a heading is refused, if it is. The program reads a column that's called just radius
// in the usual file, or just unit among angles, so neither is ignored.
fn objection(heading: Str, words: [Word], has_angles: Bool) -> Text? {
  if has_angles and heading == "unit" { return none }
  if not has_angles and heading == "raDius" {
    return "line 1: the header has two columns called radius"
  }

  if has_angles and words.has(:radius) { return ignored(heading, radius_advice) }
  if not words.any(word => word.is_unit) { return none }
  ignored(heading, if has_angles { angles_unit_advice } else { survey_unit_advice })
}

// The cells say m, so only the heading can be at fault.
test "an extra column is refused just if its heading has a word that matters, in any input" (
  input: Input,
  parts: Parts,
  lead: Gap?,
) with scenarios {
  heading = (lead?.text else "") + parts.map(((word, gap)) => "{word.text}{gap.text}").join("")
  reason = objection(heading.trim(), parts.map(part => part.0), input is :angles | :plan_angles)
  with_noted_inputs("m", () => {
    accepted = run_command(input.command)
    text = read_file(input.file) else panic("each input is written")
    write_file(input.file, text.replace("note", "\"{heading}\""))
    expect run_command(input.command)
      == if reason is some(message) { refused("{input.file}: {message}") } else { accepted }
  })
}
