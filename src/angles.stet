// Reads a file of angles into a course for each of its wells. The usual file has to be read first,
// since it has their starts.

import ./angle_rows { Header, Row }
import ./courses { Course }
import ./lines { Splitter }
import ./problems { BadRow }
import ./surveys

pub data AngledWell { name: Text, course: Course }

pub unique type Reader {
  splitter: Splitter,
  header: Header? = none,
  line_count: Size = 0,
  courses: Map<Text, Course>,
}

pub fn Reader.new() -> Reader {
  Reader { splitter: Splitter(is_past_first_line: false), courses: Map() }
}

// The text has to be whole lines, though the file's last may have no ending.
pub fn Reader.add_text(edit self, text: [u8], starts: surveys.Reader) {
  var at = 0, cells = List<Str>()
  while at < text.size {
    (line, next) = lines.line_at(text, at)
    at = next
    @line_count += 1
    @splitter.split(line, edit cells, row => {
      match @header {
        some(header) => add_row(edit @courses, header.row(row), starts)
        none => @header = Header.read(row)
      }
    }) catch problem {
      fail BadRow { line: @line_count, problem }
    }
  }
}

fn add_row(edit courses: Map<Text, Course>, row: Row, starts: surveys.Reader) {
  edit course = courses.get_or_insert_by(row.well, () => {
    (radius, start) = starts.start_of(row.well)
    Course(radius, start)
  })

  course.add(row.reading)
}

// Returns the wells in the order of their first rows.
pub fn Reader.finish(take self) -> List<AngledWell> {
  if @header is none { fail BadRow { line: 1, problem: :no_header } }
  var wells = List<AngledWell>()
  for name, course in take @courses { wells.push(AngledWell { name, course }) }
  wells
}
