// Runs the program on the files in example/.

import server/scenarios { CommandResult, run_command, write_file }
import ./scenes { warning, with_tool }

const example_files = embed "../example/"

fn with_examples(scene: fn()) {
  with_tool(() => {
    for (name, contents) in example_files { write_file(name, contents) }
    scene()
  })
}

test "README.md's first example runs as shown" with scenarios {
  with_examples(() => {
    expect run_command("pack wells.csv -o field.bores").exit_code == 0
    expect run_command("near field.bores plan.csv --within 30") == CommandResult {
      stdout: """
        Surveyed wells with a clearance of 30.000 m or less: 2 of 3

        well      clearance  distance  plan depth  well depth
        Harper 1     -2.425     3.575     750.000     753.175  MAY COLLIDE
        Ames 7       26.887    35.387     750.000     749.849

        Unsurveyed wells, which could not be checked: 2

        well          map distance
        Old Mill           104.043
        Dutch Hollow       unknown

        """,
    }
  })
}

test "README.md's example with angles runs as shown" with scenarios {
  with_examples(() => {
    packing = run_command("pack starts.csv -o bent.bores --angles angles.csv")
    expect packing.exit_code == 0 and packing.stderr == warning("Baker 2 ST", "457.200")
    printed = run_command("near bent.bores plan-start.csv --angles plan-angles.csv --within 30")
    expect printed == CommandResult {
      stdout: """
        Surveyed wells with a clearance of 30.000 m or less: 2 of 2

        well        clearance  distance  plan depth  well depth
        Baker 2        -5.049     0.999     750.000     757.890  MAY COLLIDE
        Baker 2 ST     19.163    26.211     664.951     675.895

        Unsurveyed wells, which could not be checked: 1

        well      map distance
        Old Mill       104.043

        """,
    }
  })
}

test "README.md's example in feet runs as shown" with scenarios {
  with_examples(() => {
    expect run_command("pack wells.csv -o field.bores").exit_code == 0
    expect run_command("near field.bores plan.csv --within 100 --feet") == CommandResult {
      stdout: """
        Surveyed wells with a clearance of 100.00 ft or less: 2 of 3

        well      clearance  distance  plan depth  well depth
        Harper 1      -7.96     11.73     2460.63     2471.05  MAY COLLIDE
        Ames 7        88.21    116.10     2460.63     2460.13

        Unsurveyed wells, which could not be checked: 2

        well          map distance
        Old Mill            341.35
        Dutch Hollow       unknown

        """,
    }
  })
}

// The first release packed version1.bores from wells.csv.
test "a file from the first release gives the same report as a new one" with scenarios {
  with_examples(() => {
    expect run_command("pack wells.csv -o new").exit_code == 0
    printed = run_command("near version1.bores plan.csv --within 30")
    expect printed.stdout.contains("Ames 7       26.887    35.387     750.000     749.849")
    expect printed == run_command("near new plan.csv --within 30")
  })
}
