// These tests run the real main on a simulated machine.

import server/scenarios { CommandResult, run_command, write_file }
import ./scenes { warning, with_packed_field, with_tool }

test "the distance has to be given, and can't be negative" with scenarios {
  with_packed_field(() => {
    for option in ["", "--within=-1", "--within near"] {
      printed = run_command("near field plan.csv {option}")
      expect printed.exit_code == 2 and printed.stdout == "" and printed.stderr.contains("--within")
    }
  })
}

// The first release packed this from example/wells.csv.
const version_1_file: [u8] = embed "../example/version1.bores"

const example_wells: [u8] = embed "../example/wells.csv"

const example_plan: [u8] = embed "../example/plan.csv"

test "a file from the first release gives the same report as a new one" with scenarios {
  with_tool(() => {
    write_file("old", version_1_file)
    write_file("wells.csv", example_wells)
    write_file("plan.csv", example_plan)
    expect run_command("pack wells.csv -o new").exit_code == 0
    printed = run_command("near old plan.csv --within 30")
    expect printed.stdout.contains("Ames 7       26.887    35.387     750.000     749.849")
    expect printed == run_command("near new plan.csv --within 30")
  })
}

const example_files = embed "../example/"

test "README.md's example with angles" with scenarios {
  with_tool(() => {
    for (name, contents) in example_files { write_file(name, contents) }
    packing = run_command("pack starts.csv -o bent.bores --angles angles.csv")
    expect packing.exit_code == 0 and packing.stderr == warning("Baker 2 ST", "457.200")
    printed = run_command("near bent.bores plan-start.csv --angles plan-angles.csv --within 30")
    expect printed == CommandResult {
      stdout: """
        Surveyed wells with a clearance of 30.000 m or less: 2 of 2

        well        clearance  distance  plan depth  well depth
        Baker 2        -5.049     0.999     750.000     757.890  MAY COLLIDE
        Baker 2 ST     19.163    26.211     664.951     675.895

        Unsurveyed wells, which could not be checked: 1

        well      map distance
        Old Mill       104.043

        """,
    }
  })
}

test "outside that range it's a wrong command line, before any file is read" with scenarios {
  (options, most) = each(
    ("--within 3280839896 --feet", "3280839895.01"),
    ("--feet --within 3280839895.015", "3280839895.01"),
    ("--feet --within -0.002", "3280839895.01"),
    ("--feet --within 100ft", "3280839895.01"),
    ("--feet --within nan", "3280839895.01"),
    ("--within 1000000000.001", "1000000000"),
  )

  with_tool(() => {
    expect run_command("near none none.csv {options}") == CommandResult {
      exit_code: 2,
      stderr: "oldbores: --within must be a number from 0 to {most} (see --help)\n",
    }
  })
}

test "--feet takes no value, and pack doesn't take it" with scenarios {
  command = each("near field plan.csv --within 5 --feet=yes", "pack wells.csv -o new --feet")
  with_packed_field(() => {
    printed = run_command(command)
    expect printed.exit_code == 2 and printed.stdout == "" and printed.stderr.contains("--feet")
  })
}

test "the help says what --feet covers" with scenarios {
  with_tool(() => {
    expect run_command("--help").stdout
      .contains("--feet, the report and --within are in feet, but not the files")
    expect run_command("near --help").stdout
      .contains("use feet for the report and --within, but not for the files")
  })
}

test "README.md's example in feet" with scenarios {
  with_tool(() => {
    for (name, contents) in example_files { write_file(name, contents) }
    expect run_command("pack wells.csv -o field.bores").exit_code == 0
    expect run_command("near field.bores plan.csv --within 100 --feet") == CommandResult {
      stdout: """
        Surveyed wells with a clearance of 100.00 ft or less: 2 of 3

        well      clearance  distance  plan depth  well depth
        Harper 1      -7.96     11.73     2460.63     2471.05  MAY COLLIDE
        Ames 7        88.21    116.10     2460.63     2460.13

        Unsurveyed wells, which could not be checked: 2

        well          map distance
        Old Mill            341.35
        Dutch Hollow       unknown

        """,
    }
  })
}
