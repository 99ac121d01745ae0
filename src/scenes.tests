// Helpers for the tests that run the real main on a simulated machine. Those are in main.tests,
// pack.tests and the other files that import this one.

import server/scenarios { CommandResult, read_file, run_command, write_file }
import ./inputs { block_size }
import ./main
import ./pack { min_size_for_cores }

// ## Files and commands

pub const wells_csv = """
  well,radius,depth,east,north,elevation
  Crossing,2,0,-40,3,0
  Crossing,,100,-40,3,-100
  Crossing,,200,40,3,-160
  Beside,1,0,12,16,0
  Beside,,300,12,16,-300
  Far,5,0,900,0,0
  Far,,300,900,0,-300
  Lost,,,,,
  Marked,,,-6,8,
  """

pub const plan_csv = """
  well,radius,depth,east,north,elevation
  Plan,1.5,0,0,0,10
  Plan,,260,0,0,-250
  """

const mixed_wells = """
  well,radius,depth,east,north,elevation
  Harper 1,2,0,10,0,0
  Ames 7,3,0,-200,6,0
  Ames 7 ST,1.5,500,4,50,-450
  County 12,4,0,0,-25,0
  County 12,,400,0,-25,-400
  Old Mill,5,0,-30,-40,0
  Dutch Hollow,5,0,0,-80,0
  """

pub const mixed_angles = """
  Well,Depth,Unit,Azimuth,Inclination,tool
  Harper 1,500,ft,,0,gyro
  Ames 7,0,m,90,30,
  Harper 1,1000,FT,215,0,gyro
  Ames 7 ST,500,m,180,90,
  Ames 7,600,m,90,30,
  Ames 7 ST,600,m,180,90,
  Dutch Hollow,0,m,,0,
  """

// This stands for a packed file that's already at the output.
pub const older_file = "OLDBORE, but an older one"

// Every row has a long note, the second half of which looks like a row. So the file is cut into
// blocks inside quotes.
pub fn large_csv() -> Text {
  var text = "well,radius,depth,east,north,elevation,note\n", count = 0
  note = "\"{"a".repeat(2000)} Ghost,,,,,,{"b".repeat(2000)}\""
  while text.size < min_size_for_cores + 3 * block_size {
    text.add("W{count / 100},1,{count},{count / 100},0,{-count},{note}\n")
    count += 1
  }

  text
}

pub const pack_angles = "pack wells.csv -o field --angles angles.csv"

pub const near_command = "near field plan.csv --within 17.5"

// ## Scenes

pub fn with_tool(scene: fn()) {
  files = [("wells.csv", wells_csv), ("plan.csv", plan_csv)]
  scenarios.run(main.main, autostart: false, files: files.map(x => (x.0, x.1.bytes)), scene)
}

pub fn with_packed_field(scene: fn()) {
  with_tool(() => {
    expect run_command("pack wells.csv -o field").exit_code == 0
    scene()
  })
}

pub fn with_mixed_field(scene: fn()) {
  with_tool(() => {
    write_file("wells.csv", mixed_wells)
    write_file("angles.csv", mixed_angles)
    expect run_command(pack_angles) == CommandResult {
      stdout: "Packed 4 surveyed and 2 unsurveyed wells into 247 bytes.\n",
      stderr: warning("Ames 7 ST", "500.000"),
    }

    scene()
  })
}

// ## What a run prints

pub fn refused(message: Str) -> CommandResult {
  CommandResult { exit_code: 1, stderr: "oldbores: {message}\n" }
}

// A run prints a report or a refusal, and never both.
pub fn first_line(printed: CommandResult) -> Text {
  expect if printed.exit_code == 0 { printed.stderr == "" } else { printed.stdout == "" }
  "{printed.exit_code} {(printed.stdout + printed.stderr).cut('\n').0}"
}

pub fn warning(name: Str, depth: Str) -> Text {
  "oldbores: {name} has no survey above depth {depth}\n"
}

pub fn alike(line: Int, name: Str, earlier: Str) -> Text {
  "line {line}: the names \"{name}\" and \"{earlier}\" differ only in case, spaces or invisible "
    + "characters"
}

pub const open_quote = "a quote isn't closed on its line, and a cell can't have a line break"

pub fn check_refusal(surveys: Str, message: Str) {
  with_tool(() => {
    write_file("field", older_file)
    write_file("bad.csv", surveys)
    expect run_command("pack bad.csv -o field") == refused("bad.csv: {message}")
    expect read_file("field") == older_file
  })
}
