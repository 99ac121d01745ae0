// What `pack` prints once it has succeeded.

import server/scenarios { CommandResult, run_command, write_file }
import ./samples { angles_header, header }
import ./scenes { first_line, large_csv, pack_angles, warning, with_tool }

test "pack says what it packed" with scenarios {
  with_tool(() => {
    printed = run_command("pack wells.csv -o field")
    file = scenarios.read_file_bytes("field") else panic("pack wrote no file")
    expect printed == CommandResult {
      stdout: "Packed 3 surveyed and 2 unsurveyed wells into {file.size} bytes.\n",
    }
  })
}

test "pack warns of a well whose top isn't surveyed, and the report stays the same" with scenarios {
  with_tool(() => {
    write_file("wells.csv", header + "Harper 1,2,400,0,0,-400\nHarper 1,,900,0,0,-900\n")
    expect run_command("pack wells.csv -o field") == CommandResult {
      stdout: "Packed 1 surveyed and 0 unsurveyed wells into 83 bytes.\n",
      stderr: "oldbores: Harper 1 has no survey above depth 400.000\n",
    }

    expect first_line(run_command("near field plan.csv --within 30"))
      == "0 Surveyed wells with a clearance of 30.000 m or less: 0 of 1"
  })
}

table Top    | typed: Str | shown: Str? {
  wellhead   | "0"        | none
  nearly     | "0.0004"   | none
  millimetre | "0.001"    | "0.001"
  deep       | "457.2"    | "457.200"
}

// The longer wells are packed before the file ends, and their first stations forgotten.
table Extent | row_count: Int {
  depthless  | 0
  collar     | 1
  short      | 2
  long       | 40
  very_long  | 300
}

// A well that has angles has its rows in that file, and only its start in the usual one.
data DrawnWell { top: Top, extent: Extent, has_angles: Bool }

test "pack warns of each surveyed well that starts below depth 0, once and in order of name" (
  wells: [DrawnWell; 5],
  are_rows_apart: Bool,
) with scenarios {
  names = ["b 1", "Ñ", "B 9", "A", "B 10"]
  var rows = List<(Int, Text)>(), angles: Text = angles_header, warnings = List<Text>()
  for n, well in wells {
    (name, count) = (names[n], well.extent.row_count)
    if count == 0 { rows.push((0, "{name},,,,,\n")) }
    for row in 0..count {
      depth: Text = if row == 0 { well.top.typed } else { "{500 + row}" }
      if well.has_angles { angles.add("{name},{depth},0,\n") }
      if row == 0 or not well.has_angles { rows.push((row, "{name},2,{depth},{n},0,-{depth}\n")) }
    }

    if count >= 2 and well.top.shown is some(depth) { warnings.push(warning(name, depth)) }
  }

  if are_rows_apart { rows.sort_by(row => row.0) }
  with_tool(() => {
    write_file("wells.csv", header + rows.map(row => copy row.1).join(""))
    write_file("angles.csv", angles)
    printed = run_command(pack_angles)
    expect printed.exit_code == 0 and printed.stderr == warnings.sorted().join("")
  })
}

test "the wells of a large file get their warnings" with scenarios {
  with_tool(() => {
    write_file("large.csv", large_csv())
    expect run_command("pack large.csv -o field").stderr
      == warning("W1", "100.000") + warning("W2", "200.000") + warning("W3", "300.000")
  })
}

test "a start at the wellhead needs no warning, though its first angles are deeper" with scenarios {
  with_tool(() => {
    write_file("wells.csv", header + "A,2,0,0,0,0\n")
    write_file("angles.csv", angles_header + "A,400,2,90\nA,500,4,90\n")
    expect first_line(run_command(pack_angles)).starts_with("0 Packed 1 surveyed")
  })
}

test "a name can't rub out its own warning" with scenarios {
  with_tool(() => {
    write_file("wells.csv", header + "\u{1b}[8mA,2,5,0,0,-5\n\u{1b}[8mA,,9,0,0,-9\n")
    expect run_command("pack wells.csv -o field").stderr == warning(`\x1b[8mA`, "5.000")
  })
}
