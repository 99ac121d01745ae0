// These tests run the real main on a simulated machine.

import server/scenarios { CommandResult, check_all_or_nothing, read_file, run_command, write_file }

const header = "well,radius,depth,east,north,elevation\n"

const wells_csv = """
  well,radius,depth,east,north,elevation
  Crossing,2,0,-40,3,0
  Crossing,,100,-40,3,-100
  Crossing,,200,40,3,-160
  Beside,1,0,12,16,0
  Beside,,300,12,16,-300
  Far,5,0,900,0,0
  Far,,300,900,0,-300
  Lost,,,,,
  """

fn with_tool(scene: fn()) {
  scenarios.run(main, autostart: false, files: [("wells.csv", wells_csv)], scene)
}

fn refused(message: Str) -> CommandResult {
  CommandResult { exit_code: 1, stderr: "oldbores: {message}\n" }
}

test "pack says what it packed" with scenarios {
  with_tool(() => {
    printed = run_command("pack wells.csv -o field")
    file = scenarios.read_file_bytes("field") else panic("pack wrote no file")
    expect printed == CommandResult {
      stdout: "Packed 3 surveyed and 1 unsurveyed wells into {file.size} bytes.\n",
    }
  })
}

test "pack writes nothing if the surveys are bad, missing or in the way" with scenarios {
  with_tool(() => {
    write_file("bad.csv", header + "A,1,0,0,0,0\nA,1,ten,0,0,0\n")
    expect run_command("pack bad.csv -o field")
      == refused("bad.csv: line 3: depth isn't a number from -1000000000 to 1000000000")
    expect run_command("pack none.csv -o field") == refused("none.csv: no such file or folder")
    expect read_file("field") is none

    expect run_command("pack wells.csv -o ./wells.csv")
      == refused("./wells.csv: the packed file would replace the surveys")
    expect read_file("wells.csv") == wells_csv
  })
}

test "whatever fails, the packed file is the old one or the new one" with scenarios {
  with_tool(() => {
    write_file("field", "an older file")
    check_all_or_nothing("pack wells.csv -o field")
  })
}
