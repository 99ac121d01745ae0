fn reading_of(header: Str, row: Str) -> Reading {
  Header.read(header.split(',').list()).row(row.split(',').list()).reading
}

const plain = "well,depth,inclination,azimuth"
const with_unit = "well,depth,inclination,azimuth,unit"

test "depths are metres, unless their row says feet" {
  expect reading_of(plain, "A,1000.0004,0,").depth == 1_000_000
  expect reading_of(with_unit, "A,1000,0,,{each("m", "M", " m ")}").depth == 1_000_000
  expect reading_of(with_unit, "A,1000,0,,{each("ft", "FT", "Ft", "\tft")}").depth == 304_800
}

test "columns may be in any order and either case, others are ignored, and angles aren't rounded" {
  expect reading_of("east,Azimuth, WELL ,east,Depth,inclination", "x, 359.9999999 ,A,y,2,1e-7")
    == Reading { depth: 2000, inclination: 1e-7, azimuth: 359.9999999 }
}

test "the ends of the angles' ranges are allowed" {
  expect reading_of(plain, "A,0,180,360")
    == Reading { depth: 0, inclination: 180.0, azimuth: 360.0 }
  expect reading_of(plain, each("A,0,0,0", "A,0,-0, ", "A,0,0.000,"))
    == Reading { depth: 0, inclination: 0.0, azimuth: 0.0 }
}

test "a bad header is refused" {
  expect reading_of("well,depth,inclination", "") fails :missing_column(:azimuth)
  expect reading_of("well,depth,azimuth", "") fails :missing_column(:inclination)
  expect reading_of(with_unit + ",Unit", "") fails :repeated_column(:unit)
  expect reading_of(with_unit + ",depth_unit", "") fails :other_unit_in_angles(_)
  expect reading_of("Radius (m)," + with_unit, "") fails :radius_in_angles(_)
}

test "a bad row is refused" {
  (row, problem) = each(
    ("A,1,1,1", Problem.not_csv(:wrong_cell_count)),
    ("A,1,1,1,m,", Problem.not_csv(:wrong_cell_count)),
    ("\u{a0},1,1,1,m", Problem.empty(:well)),
    ("A,,1,1,m", Problem.empty(:depth)),
    ("A,ten,1,1,m", Problem.not_a_number(:depth)),
    ("A,2e9,1,1,m", Problem.not_a_number(:depth)),
    ("A,-1,1,1,ft", Problem.negative(:depth)),
    ("A,1,,1,m", Problem.empty(:inclination)),
    ("A,1,-0.0001,1,m", Problem.not_an_angle(:inclination, 180)),
    ("A,1,180.0001,1,m", Problem.not_an_angle(:inclination, 180)),
    ("A,1,nan,1,m", Problem.not_an_angle(:inclination, 180)),
    ("A,1,0.0001,,m", Problem.empty(:azimuth)),
    ("A,1,180,,m", Problem.empty(:azimuth)),
    ("A,1,1,-0.0001,m", Problem.not_an_angle(:azimuth, 360)),
    ("A,1,0,360.0001,m", Problem.not_an_angle(:azimuth, 360)),
    ("A,1,0,N,m", Problem.not_an_angle(:azimuth, 360)),
    ("A,1,1,1, ", Problem.empty(:unit)),
    ("A,1,1,1,feet", Problem.not_a_unit),
  )

  _ = reading_of(with_unit, row) catch found {
    expect found == problem
    return
  }

  panic("the row was accepted")
}
