// The reports of `near`, and the plans and packed files that it takes.

import server/scenarios { CommandResult, run_command, write_file }
import ./plain_surveys
import ./samples { angles_header, header }
import ./scenes {
  near_command, pack_angles, plan_csv, refused, wells_csv, with_mixed_field, with_packed_field,
  with_tool,
}

// ## A field of positions

// Crossing passes 3 m north of the plan, halfway along its second segment, 130 m below the datum.
// Beside is 20 m away all the way down, from 10 m below the plan's start.
test "a report is the one that was worked by hand" with scenarios {
  with_packed_field(() => {
    expect run_command("near field plan.csv --within 17.5") == CommandResult {
      stdout: """
        Surveyed wells with a clearance of 17.500 m or less: 2 of 3

        well      clearance  distance  plan depth  well depth
        Crossing     -0.500     3.000     140.000     150.000  MAY COLLIDE
        Beside       17.500    20.000      10.000       0.000

        Unsurveyed wells, which could not be checked: 2

        well    map distance
        Marked        10.000
        Lost         unknown

        """,
    }

    expect not run_command("near field plan.csv --within 17.499").stdout.contains("Beside")
  })
}

test "a field with no wells is packed, and its report lists none" with scenarios {
  with_tool(() => {
    write_file("empty.csv", header)
    expect run_command("pack empty.csv -o field").exit_code == 0
    expect run_command("near field plan.csv --within 0") == CommandResult {
      stdout: """
        Surveyed wells with a clearance of 0.000 m or less: 0 of 0

        Unsurveyed wells, which could not be checked: 0

        """,
    }
  })
}

test "a plan that never bends is reported just as its positions are" with scenarios {
  with_packed_field(() => {
    write_file("start.csv", header + "Plan,1.5,0,0,0,10\n")
    write_file("angles.csv", angles_header + "Plan,260,0,215\n")
    expect run_command("near field start.csv --angles angles.csv --within 17.5")
      == run_command(near_command)
  })
}

// The plan is at east 55.938 and elevation -135.047 at depth 150, and ends at east 190.986.
// That place is in the middle of a segment, which cuts the corner by 22 mm.
test "a plan that bends meets a well that's 56 m from the line between its ends" with scenarios {
  with_tool(() => {
    level = "Level,0,0,55.938,-50,-135.047\nLevel,,100,55.938,50,-135.047\n"
    write_file("wells.csv", header + level + "Marked,,,200,0,\n")
    write_file("start.csv", header + "Plan,0,0,0,0,0\n")
    write_file("angles.csv", angles_header + "Plan,0,0,\nPlan,300,90,90\n")
    expect run_command("pack wells.csv -o field").exit_code == 0
    expect run_command("near field start.csv --angles angles.csv --within 0") == CommandResult {
      stdout: """
        Surveyed wells with a clearance of 0.000 m or less: 1 of 1

        well   clearance  distance  plan depth  well depth
        Level     -0.002     0.022     150.000      50.000  MAY COLLIDE

        Unsurveyed wells, which could not be checked: 1

        well    map distance
        Marked         9.014

        """,
    }
  })
}

// ## A field of positions and angles

test "a field may mix wells that are given by angles and by positions" with scenarios {
  with_mixed_field(() => {
    write_file("plan.csv", header + "Relief 1,1,0,0,0,0\nRelief 1,,1000,0,0,-1000\n")
    printed = run_command("near field plan.csv --within 30")
    expect printed == CommandResult {
      stdout: """
        Surveyed wells with a clearance of 30.000 m or less: 4 of 4

        well       clearance  distance  plan depth  well depth
        Ames 7 ST      1.500     4.000     450.000     550.000
        Ames 7         2.000     6.000     346.410     400.000
        Harper 1       7.000    10.000       0.000       0.000
        County 12     20.000    25.000       0.000       0.000

        Unsurveyed wells, which could not be checked: 2

        well          map distance
        Old Mill            50.000
        Dutch Hollow        80.000

        """,
    }
  })
}

test "a level plan in feet is compared with the mixed field" with scenarios {
  with_mixed_field(() => {
    write_file("level.csv", header + "Relief 2,2.5,304.8,-50,0,-320\n")
    write_file(
      "level-angles.csv",
      "well,depth,inclination,azimuth,unit\nRelief 2,1000,90,90,ft\nRelief 2,1400,90,90,ft\n",
    )
    printed = run_command("near field level.csv --angles level-angles.csv --within 15")
    expect printed == CommandResult {
      stdout: """
        Surveyed wells with a clearance of 15.000 m or less: 2 of 4

        well      clearance  distance  plan depth  well depth
        Ames 7        0.500     6.000     339.552     369.504
        Harper 1     10.700    15.200     364.800     304.800

        Unsurveyed wells, which could not be checked: 2

        well          map distance
        Old Mill            40.000
        Dutch Hollow        80.000

        """,
    }
  })
}

test "a plan that bends passes clear of the mixed field" with scenarios {
  with_mixed_field(() => {
    write_file("bend.csv", header + "Relief 3,1,0,-91.493,30,-354.507\n")
    write_file("bend-angles.csv", angles_header + "Relief 3,0,0,\nRelief 3,300,90,90\n")
    printed = run_command("near field bend.csv --angles bend-angles.csv --within 30")
    expect printed == CommandResult {
      stdout: """
        Surveyed wells with a clearance of 30.000 m or less: 0 of 4

        Unsurveyed wells, which could not be checked: 2

        well          map distance
        Old Mill            70.000
        Dutch Hollow       110.000

        """,
    }
  })
}

// ## An untidy field

// A spreadsheet's export, with a well of each kind and every liberty that a survey may take.
const untidy_wells: [Str] = [
  "\u{feff},,,,,,",
  "Elevation, North,East,Note,Depth,Radius,WELL",
  `-100,0,3,"cased, 7"" pipe",0,2,"Ames, 7"`,
  "0,0,10,,0,2,Harper 1",
  "50,3.001,0,,0,2,Baker 2",
  "0,40,30,collar only,0,5,Old Mill",
  ",,,,,,",
  `-400,0,3,,300,,"Ames, 7"`,
  "0,12,-5,,0,5.024,County 12",
  ",,,,,,Dutch Hollow",
  "-250,3.001,0,,300,2,Baker 2\u{a0}",
  ",30,-40,,,,Elk 3",
  "-400,12,-5,,400,,County 12",
]

fn with_untidy_field(scene: fn()) {
  with_tool(() => {
    write_file("wells.csv", untidy_wells.join("\r\n"))
    write_file("angles.csv", angles_header + "Harper 1,200,0,\nHarper 1,500,30,90\n")
    expect run_command(pack_angles)
      == CommandResult { stdout: "Packed 4 surveyed and 3 unsurveyed wells into 290 bytes.\n" }
    scene()
  })
}

const untidy_unsurveyed = """
  Unsurveyed wells, which could not be checked: 3

  well          map distance
  Elk 3               50.000
  Old Mill            50.000
  Dutch Hollow       unknown

  """

test "an untidy field's report has ties, a clearance of 0 and one at the limit" with scenarios {
  with_untidy_field(() => {
    write_file("plan.csv", header + "Relief 1,1,0,0,0,0\nRelief 1,,1000,0,0,-1000\n")
    expect run_command("near field plan.csv --within 6.976") == CommandResult {
      stdout: """
        Surveyed wells with a clearance of 6.976 m or less: 4 of 4

        well       clearance  distance  plan depth  well depth
        Ames, 7        0.000     3.000     100.000       0.000  MAY COLLIDE
        Baker 2        0.001     3.001       0.000      50.000
        County 12      6.976    13.000       0.000       0.000
        Harper 1       6.976    10.000       0.000       0.000

        {untidy_unsurveyed}
        """,
    }
  })
}

test "a plan that bends takes 24 mm more off each clearance in the untidy field" with scenarios {
  with_untidy_field(() => {
    write_file("start.csv", header + "Relief 2,1,0,0,0,0\n")
    write_file("turns.csv", angles_header + "Relief 2,600,0,\nRelief 2,900,30,180\n")
    expect run_command("near field start.csv --angles turns.csv --within 6.952") == CommandResult {
      stdout: """
        Surveyed wells with a clearance of 6.952 m or less: 4 of 4

        well       clearance  distance  plan depth  well depth
        Ames, 7       -0.024     3.000     100.000       0.000  MAY COLLIDE
        Baker 2       -0.023     3.001       0.000      50.000  MAY COLLIDE
        County 12      6.952    13.000       0.000       0.000
        Harper 1       6.952    10.000       0.000       0.000

        {untidy_unsurveyed}
        """,
    }
  })
}

test "a field's surveys aren't taken for a plan, or a cut file for a packed one" with scenarios {
  with_untidy_field(() => {
    expect run_command("near field wells.csv --within 30")
      == refused("wells.csv: a plan must be one well, with two stations or more")

    write_file("cut", "OLDBORE\u{2} and then it was cut short")
    expect run_command("near cut plan.csv --within 30")
      == refused("cut: it's damaged, so pack the surveys again")
  })
}

// ## Plans that are refused

test "a plan has to be just one path" with scenarios {
  with_packed_field(() => {
    for plan in [header, header + "Plan,1,0,0,0,0", plan_csv + "\nLost,,,,,", wells_csv] {
      write_file("odd.csv", plan)
      expect run_command("near field odd.csv --within 5")
        == refused("odd.csv: a plan must be one well, with two stations or more")
    }
  })
}

test "a plan with angles is still one path, and the file at fault is named" with scenarios {
  not_one = "start.csv: a plan must be one well, with two stations or more"
  (start, angles, message) = each(
    (header + "P,1,0,0,0,0", "P,0,0,", not_one),
    (header + "P,1,0,0,0,0\nQ,1,0,0,0,0", "P,9,0,", not_one),
    (header + "P,1,0,0,0,0\nQ,1,0,0,0,0", "P,9,0,\nQ,9,0,", not_one),
    (header + "P,1,0,0,0,0", "P,9,0,\nP,19,1,", "angles.csv: line 3: azimuth is empty"),
    (header + "P,,0,0,0,0", "P,9,1,", "start.csv: line 2: radius is empty"),
    ("", "P,9,0,", "start.csv: line 1: there's no header"),
  )

  with_packed_field(() => {
    write_file("start.csv", start)
    write_file("angles.csv", angles_header + angles)
    expect run_command("near field start.csv --angles angles.csv --within 5") == refused(message)
  })
}

// ## Packed files

test "a damaged file, or one of another kind, gives no report" with scenarios {
  with_packed_field(() => {
    expect run_command("near wells.csv plan.csv --within 5")
      == refused("wells.csv: it isn't a packed file that this version can read")

    file = scenarios.read_file_bytes("field") else panic("pack wrote no file")
    write_file("field", file[..file.size - 1])
    expect run_command("near field plan.csv --within 5")
      == refused("field: it's damaged, so pack the surveys again")
  })
}

test "a packed file is searched even if its survey would now be refused" with scenarios {
  rows = "A,2,0,40,0,0\nA,,100,1001,0,-100\nB,2,0,30,0,0\nB,,9,30,0,-9\n"
  var wells = plain_surveys.parse(header + rows, allows_jumps: true)
  wells.surveyed[1].name = "a"
  with_tool(() => {
    write_file("field", samples.encode(wells))
    expect run_command("near field plan.csv --within 40").stdout.contains("""
      a        26.500    30.000      10.000       0.000
      A        36.500    40.000      10.000       0.000
      """)
  })
}
