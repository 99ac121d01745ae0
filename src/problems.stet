// What can be wrong with a row of any CSV input, and how that's worded.

import csv

// The columns of both kinds of file, each by its heading.
pub type CsvColumn = well | radius | depth | east | north | elevation | inclination | azimuth | unit

pub type Problem =
  | not_csv(csv.ErrorKind)
  | zero_byte
  | line_break_in_quotes
  | no_header
  | missing_column(CsvColumn)
  | repeated_column(CsvColumn)
  | unit_in_survey(heading: Text)
  | other_unit_in_angles(heading: Text)
  | radius_in_angles(heading: Text)
  | empty(CsvColumn)
  | not_a_number(CsvColumn)
  | negative(CsvColumn)
  | alike_names(name: Text, earlier: Text)
  | radius_changed
  | not_deeper
  | too_far
  | depthless_row_is_not_alone
  | not_an_angle(CsvColumn, most: Int)
  | not_a_unit
  | no_start(name: Text)
  | depthless_start
  | several_starts
  | above_start
  | no_direction_at_start
  | too_sharp
  | leaves_range

pub data BadRow { line: Int, problem: Problem }

pub BadRow is Shown {
  fn text(self) -> Text {
    reason: Text = match @problem {
      :not_csv(kind) => "{kind.message()}"
      :zero_byte => "there's a zero byte, so the file is damaged or isn't UTF-8"
      :line_break_in_quotes =>
        "a quote isn't closed on its line, and a cell can't have a line break"
      :no_header => "there's no header"
      :missing_column(column) => "the header has no column called {column.name}"
      :repeated_column(column) => "the header has two columns called {column.name}"
      :unit_in_survey(heading) =>
        ignored(heading, "give this file's lengths in metres, and remove or rename the column")
      :other_unit_in_angles(heading) => ignored(
        heading,
        "give each depth's unit, m or ft, in one column called just unit, and remove or rename any "
          + "other",
      )
      :radius_in_angles(heading) => ignored(
        heading,
        "give each well's largest radius in the other file, in metres, and remove or rename the "
          + "column",
      )
      :empty(column) => "{column.name} is empty"
      :not_a_number(column) => "{column.name} isn't a number from -1000000000 to 1000000000"
      :negative(column) => "{column.name} is negative"
      :alike_names(name, earlier) =>
        "the names \"{name}\" and \"{earlier}\" differ only in case, spaces or invisible characters"
      :radius_changed => "radius isn't the one on this well's first row"
      :not_deeper => "depth isn't greater than on this well's last row"
      :too_far => "this station is farther from the well's last one than their depths allow"
      :depthless_row_is_not_alone => "a row with no depth has to be its well's only row"
      :not_an_angle(column, most) => "{column.name} isn't a number from 0 to {most}"
      :not_a_unit => "unit isn't m or ft"
      :no_start(name) => "no row of the other file gives the start of \"{name}\""
      :depthless_start => "this well's row in the other file has no depth"
      :several_starts => "this well has several rows in the other file, so it can't have angles"
      :above_start => "depth is less than at this well's start"
      :no_direction_at_start =>
        "a well's first angles have to be at its start's depth, unless that's 0 and inclination is "
          + "at most 5"
      :too_sharp => "the well turns by more than 120 degrees from its last direction"
      :leaves_range => "the path leaves the range of coordinates, -1000000000 to 1000000000"
    }

    "line {@line}: {reason}"
  }
}

fn ignored(heading: Str, advice: Str) -> Text {
  "the column \"{heading}\" would be ignored: {advice}"
}
