import ./bores { Station }
import ./geometry { Length }
import ./samples { angles_header }

const starts_csv = """
  well,radius,depth,east,north,elevation
  A,1,0,10,0,0
  "B, 2",2,500,0,20,-400
  Lost,,,1,2,
  Path,1,0,0,0,0
  Other,1,0,0,0,0
  Path,,5,0,0,-5
  """

fn paths_of(text: Str, lines_per_block: Size = 1000) -> List<(Text, Length, List<Station>)> {
  var starts = surveys.Reader(), reader = Reader()
  starts.add_text(starts_csv)
  for block in text.bytes.split_inclusive('\n').chunks(lines_per_block) {
    reader.add_text(concat(block), starts)
  }

  reader.finish().map(well => (copy well.name, well.course.radius(), well.course.stations()))
}

test "a well's rows needn't be together, and each well leaves its own start" {
  paths =
    paths_of(angles_header + "A,100,0,\n\"B, 2\",500,90,0\n A\u{a0},200,0,\n\"B, 2\",530,90,0\n")
  expect paths.map(((name, radius, stations)) => (name[..], radius, stations.size))
    == [("A", 1000, 3), ("B, 2", 2000, 2)]
  expect paths[0].2.last() == bores.station_at(200_000, 10_000, 0, -200_000)
  expect paths[1].2.last() == bores.station_at(530_000, 0, 50_000, -400_000)
}

test "a spreadsheet's export, however it's cut into blocks" {
  export = "\u{feff},,\r\nNote,Azimuth,Inclination,Depth,Well\r\n"
    + "\"a, \"\"b\"\"\",,0,\"10\",A\r\n,,,,\r\n\r\nok,45,3,40,A"
  expect paths_of(export, each(1, 2, 1000)) == paths_of(angles_header + "A,10,0,\nA,40,3,45\n")
}

fn refusal(text: Str) -> Text {
  _ = paths_of(text, each(1, 1000)) catch e { return "{e}" }
  "accepted"
}

test "there has to be a header, but there needn't be rows" {
  expect refusal(each("", ",,\n \n")) == "line 1: there's no header"
  expect refusal("\n" + starts_csv) == "line 2: the header has no column called inclination"
  expect paths_of(angles_header) == []
}

test "the first bad row is refused, with its line" {
  (row, reason) = each(
    ("C,0,0,", "no row of the other file gives the start of \"C\""),
    ("a,20,0,", "the names \"a\" and \"A\" differ only in case, spaces or invisible characters"),
    ("Lost,0,0,", "this well's row in the other file has no depth"),
    ("Path,5,0,", "this well has several rows in the other file, so it can't have angles"),
    ("\"B, 2\",499,0,", "depth is less than at this well's start"),
    (
      "\"B, 2\",501,0,",
      "a well's first angles have to be at its start's depth, unless that's 0 and inclination is "
        + "at most 5",
    ),
    ("A,10.0004,0,", "depth isn't greater than on this well's last row"),
    ("A,20,121,0", "the well turns by more than 120 degrees from its last direction"),
    ("A,20,181,0", "inclination isn't a number from 0 to 180"),
    ("A,20,1,361", "azimuth isn't a number from 0 to 360"),
    (
      "A,20,0,\"\nA,30,0,\"",
      "a quote isn't closed on its line, and a cell can't have a line break",
    ),
  )

  expect refusal(angles_header + "A,10,0,\n\n" + row + "\nA,x,0,\n") == "line 4: {reason}"
}
