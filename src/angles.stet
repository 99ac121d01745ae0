// Reads a file of angles into a course for each of its wells. The usual file has to be read first,
// since it has their starts.

import ./angle_rows { Header, Row }
import ./courses { Course }
import ./lines { LineReader, line_at }
import ./surveys

pub data AngledWell { name: Text, course: Course }

pub unique type Reader { lines: LineReader<Header>, courses: Map<Text, Course> }

pub fn Reader.new() -> Reader { Reader { lines: LineReader<Header>(none), courses: Map() } }

// The text has to be whole lines, though the file's last may have no ending.
pub fn Reader.add_text(edit self, text: [u8], starts: surveys.Reader) {
  var at = 0, cells = List<Str>()
  while at < text.size {
    (line, next) = line_at(text, at)
    at = next
    @lines.add(
      line,
      edit cells,
      (header, row, _) => add_row(edit @courses, header.row(row), starts),
    )
  }
}

fn add_row(edit courses: Map<Text, Course>, row: Row, starts: surveys.Reader) {
  edit course = courses.get_or_insert_by(row.well, () => {
    (radius, start) = starts.start_of(row.well)
    Course(radius, start)
  })

  course.add(row.reading)
}

// Returns the wells in the order of their first rows.
pub fn Reader.finish(take self) -> List<AngledWell> {
  _ = @lines.needed_header()
  var wells = List<AngledWell>()
  for name, course in take @courses { wells.push(AngledWell { name, course }) }
  wells
}
