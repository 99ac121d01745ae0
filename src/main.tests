// The command line.

import server/scenarios { CommandResult, run_command }
import ./scenes { with_packed_field, with_tool }

test "--within has to be given, and can't be negative" with scenarios {
  with_packed_field(() => {
    for option in ["", "--within=-1", "--within near"] {
      printed = run_command("near field plan.csv {option}")
      expect printed.exit_code == 2 and printed.stdout == "" and printed.stderr.contains("--within")
    }
  })
}

test "a limit that's out of range is a wrong command line, before any file is read" with scenarios {
  (options, most) = each(
    ("--within 3280839896 --feet", "3280839895.01"),
    ("--feet --within 3280839895.015", "3280839895.01"),
    ("--feet --within -0.002", "3280839895.01"),
    ("--feet --within 100ft", "3280839895.01"),
    ("--feet --within nan", "3280839895.01"),
    ("--within 1000000000.001", "1000000000"),
  )

  with_tool(() => {
    expect run_command("near none none.csv {options}") == CommandResult {
      exit_code: 2,
      stderr: "oldbores: --within must be a number from 0 to {most} (see --help)\n",
    }
  })
}

test "--feet takes no value, and pack doesn't take it" with scenarios {
  command = each("near field plan.csv --within 5 --feet=yes", "pack wells.csv -o new --feet")
  with_packed_field(() => {
    printed = run_command(command)
    expect printed.exit_code == 2 and printed.stdout == "" and printed.stderr.contains("--feet")
  })
}

test "the help says what --feet covers" with scenarios {
  with_tool(() => {
    expect run_command("--help").stdout
      .contains("--feet, the report and --within are in feet, but not the files")
    expect run_command("near --help").stdout
      .contains("use feet for the report and --within, but not for the files")
  })
}
