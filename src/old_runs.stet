// A run in version 1 of the file, which is a stretch of one well's path:
//
//   count     the well's number
//   4 signed  the first station's depth, east, north and elevation
//   4 signed  for each later station, how its step differs from the step before
//
// Surveys are evenly spaced and bend slowly, so most of those differences take a byte or two.
// Nothing is rounded: only the boxes are approximate, and a clearance comes from the real stations.

must not panic

import ./bores { Station }
import ./fields { Damaged, Fields }
import ./geometry { Coordinate, Length, Point }

// A station's four numbers, in the order that they're written.
type Numbers = [Coordinate; 4]

// Returns what the next number would be if the path went straight on.
fn predict(before_last: Coordinate, last: Coordinate) -> Int { last + (last - before_last) }

// Returns the well's number, and puts the run in `stations`, so that a search can reuse one list.
pub fn read(bytes: [u8], edit stations: List<Station>) -> Size {
  claim if succeeds { stations.size >= 2 }

  var input = Fields { rest: bytes }
  well = input.count()
  stations.clear()
  var last: Numbers = [0; 4], before_last = last
  while not input.rest.is_empty() {
    var numbers = last
    for k in 0..4 {
      number = i128(input.signed()) + predict(before_last[k], last[k])
      numbers[k] = Coordinate.of(number) else fail Damaged {}
    }

    before_last = if stations.is_empty() { numbers } else { last }
    last = numbers
    stations.push(Station {
      depth: Length.of(numbers[0]) else fail Damaged {},
      point: Point { east: numbers[1], north: numbers[2], elevation: numbers[3] },
    })
  }

  if stations.size < 2 { fail Damaged {} }
  well
}
