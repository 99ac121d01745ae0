// Reports and limits in feet.

import server/scenarios { CommandResult, run_command, write_file }
import ./samples { feet_header, header }
import ./scenes { first_line, pack_angles, warning, with_tool }

const rig_wells = """
  well,radius,depth,east,north,elevation
  Harper 1,3.048,0,3.048,-100,-250
  Harper 1,,200,3.048,100,-250
  Ames 7,1,0,330.714,0,-400
  County 12,3,0,0,-35.004,0
  County 12,,400,0,-35.004,-400
  Baker 2,8,0,0,40.005,0
  Baker 2,,400,0,40.005,-400
  Far Ridge,4.572,0,-609600,0,0
  Far Ridge,,500,-609600,0,-500
  Old Mill,,,-30,-40,
  Dutch Hollow,,,,,
  """

// Baker 2's clearance is 30.481 m, which is just over 100 ft.
fn with_rig_field(scene: fn()) {
  with_tool(() => {
    write_file("wells.csv", rig_wells)
    write_file("angles.csv", feet_header + "Ames 7,0,90,270,ft\nAmes 7,1003,90,270,ft\n")
    write_file("plan.csv", header + "Relief 1,1.524,0,0,0,0\nRelief 1,,1000,0,0,-1000\n")
    expect run_command(pack_angles)
      == CommandResult { stdout: "Packed 5 surveyed and 2 unsurveyed wells into 279 bytes.\n" }
    scene()
  })
}

test "a report is in feet whether --feet comes before --within or after it" with scenarios {
  options = each("--within 100 --feet", "--feet --within 100")
  with_rig_field(() => {
    expect run_command("near field plan.csv {options}") == CommandResult {
      stdout: """
        Surveyed wells with a clearance of 100.00 ft or less: 3 of 5

        well       clearance  distance  plan depth  well depth
        Harper 1       -5.00     10.00      820.21      328.08  MAY COLLIDE
        Ames 7         73.74     82.02     1312.34     1003.00
        County 12     100.00    114.84        0.00        0.00

        Unsurveyed wells, which could not be checked: 2

        well          map distance
        Old Mill            164.04
        Dutch Hollow       unknown

        """,
    }
  })
}

test "a limit in metres lists the same wells as that limit in feet" with scenarios {
  with_rig_field(() => {
    expect run_command("near field plan.csv --within 30.48") == CommandResult {
      stdout: """
        Surveyed wells with a clearance of 30.480 m or less: 3 of 5

        well       clearance  distance  plan depth  well depth
        Harper 1      -1.524     3.048     250.000     100.000  MAY COLLIDE
        Ames 7        22.476    25.000     400.000     305.714
        County 12     30.480    35.004       0.000       0.000

        Unsurveyed wells, which could not be checked: 2

        well          map distance
        Old Mill            50.000
        Dutch Hollow       unknown

        """,
    }
  })
}

test "a limit that's a hundredth of a foot short of a clearance leaves the well out"
    with scenarios {
  with_rig_field(() => {
    expect run_command("near field plan.csv --feet --within 99.99") == CommandResult {
      stdout: """
        Surveyed wells with a clearance of 99.99 ft or less: 2 of 5

        well      clearance  distance  plan depth  well depth
        Harper 1      -5.00     10.00      820.21      328.08  MAY COLLIDE
        Ames 7        73.74     82.02     1312.34     1003.00

        Unsurveyed wells, which could not be checked: 2

        well          map distance
        Old Mill            164.04
        Dutch Hollow       unknown

        """,
    }
  })
}

test "a limit in feet may be a larger number than one in metres" with scenarios {
  with_rig_field(() => {
    expect run_command("near field plan.csv --within 2000000000 --feet") == CommandResult {
      stdout: """
        Surveyed wells with a clearance of 2000000000.00 ft or less: 5 of 5

        well        clearance    distance  plan depth  well depth
        Harper 1        -5.00       10.00      820.21      328.08  MAY COLLIDE
        Ames 7          73.74       82.02     1312.34     1003.00
        County 12      100.00      114.84        0.00        0.00
        Baker 2        100.00      131.25        0.00        0.00
        Far Ridge  1999980.00  2000000.00        0.00        0.00

        Unsurveyed wells, which could not be checked: 2

        well          map distance
        Old Mill            164.04
        Dutch Hollow       unknown

        """,
    }
  })
}

test "--feet doesn't change how a plan or its angles are read" with scenarios {
  with_rig_field(() => {
    write_file("level.csv", header + "Relief 2,1.524,304.8,-60,-24.76,-250\n")
    write_file("turns.csv", feet_header + "Relief 2,1000,90,90,ft\nRelief 2,1400,90,90,ft\n")
    printed = run_command("near field level.csv --angles turns.csv --feet --within 0.01")
    expect printed == CommandResult {
      stdout: """
        Surveyed wells with a clearance of 0.01 ft or less: 1 of 5

        well      clearance  distance  plan depth  well depth
        Harper 1     -15.00      0.00     1206.85      246.85  MAY COLLIDE

        Unsurveyed wells, which could not be checked: 2

        well          map distance
        Old Mill             50.00
        Dutch Hollow       unknown

        """,
    }
  })
}

test "a limit is rounded to the millimetre, and then held to one range" with scenarios {
  (options, shown) = each(
    ("--within -0.001 --feet", "0.00 ft or less: 1"),
    ("--within 100.0016 --feet", "100.00 ft or less: 3"),
    ("--within 100.0017 --feet", "100.00 ft or less: 4"),
    ("--within 3280839895.014 --feet", "3280839895.01 ft or less: 5"),
    ("--within 1000000000", "1000000000.000 m or less: 5"),
  )

  with_rig_field(() => {
    expect first_line(run_command("near field plan.csv {options}"))
      == "0 Surveyed wells with a clearance of {shown} of 5"
  })
}

// Three of its lengths end in just half a millimetre.
const halves_csv = """
  well,radius,depth,east,north,elevation,Community
  Ames 7,2,0,35.195,0,0,Elk Basin
  Ames 7,,500,35.195,0,-500,Elk Basin
  Baker 2 ST,2,513.0165,5,0,-513,
  County 12,2,0,0,-32.1945,0,
  County 12,,500,0,-32.1945,-500,
  """

// 1683.125 ft is 513.0165 m, and 105.625 ft is 32.1945 m.
test "one length in feet and in metres is the same millimetre" with scenarios {
  with_tool(() => {
    write_file("wells.csv", halves_csv)
    write_file("angles.csv", feet_header + "Baker 2 ST,1683.125,0,,ft\nBaker 2 ST,2000,0,,ft\n")
    write_file("plan.csv", header + "Relief 1,1,0,0,0,0\nRelief 1,,1000,0,0,-1000\n")
    write_file("field", "")
    expect run_command(pack_angles) == CommandResult {
      stdout: "Packed 3 surveyed and 0 unsurveyed wells into 169 bytes.\n",
      stderr: warning("Baker 2 ST", "513.017"),
    }

    expect run_command("near field plan.csv --within 32.1945") == CommandResult {
      stdout: """
        Surveyed wells with a clearance of 32.195 m or less: 3 of 3

        well        clearance  distance  plan depth  well depth
        Baker 2 ST      2.000     5.000     513.000     513.017
        County 12      29.195    32.195       0.000       0.000
        Ames 7         32.195    35.195       0.000       0.000

        Unsurveyed wells, which could not be checked: 0

        """,
    }

    expect first_line(run_command("near field plan.csv --within 105.625 --feet"))
      == "0 Surveyed wells with a clearance of 105.63 ft or less: 3 of 3"
  })
}
