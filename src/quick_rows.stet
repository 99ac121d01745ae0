// The fast path of batches.stet, for the rows that only add a station to the well of the row
// before. It reports no errors. It stops at any row that it's not sure of, and leaves that to the
// slow path.

import masks
import ./bores { Station }
import ./geometry { Coordinate, Length, Point }
import ./metres
import ./rows { Column, Header }

// Lines are searched this many bytes at a time.
const window = 64

// The cells that say whose row it is, just as they were written on the row before.
pub data Owner { well: [u8], radius: [u8] }

// Adds the stations of the lines from `start` on, and returns where it stopped. `edges` is scratch
// space, with one item more than the header has columns.
pub simd fn add_stations(
  text: [u8],
  start: Size,
  header: Header,
  owner: Owner,
  edit edges: [Int],
  edit stations: List<Station>,
) -> Size {
  require edges.size == header.width + 1

  (well, radius) = (header.position(:well), header.position(:radius))
  (depth, elevation) = (header.position(:depth), header.position(:elevation))
  (east, north) = (header.position(:east), header.position(:north))
  var at = start, above = (stations.last() else return start).depth
  loop {
    next = find_cells(text, at, edit edges) else return at
    if not is_cell(text, edges, well, owner.well) { return at }
    if not is_cell(text, edges, radius, owner.radius) and edges[radius + 1] > edges[radius] + 1 {
      return at
    }

    below = number(text, edges, depth) else return at
    if below <= above { return at }
    point = Point {
      east: number(text, edges, east) else return at,
      north: number(text, edges, north) else return at,
      elevation: number(text, edges, elevation) else return at,
    }

    stations.push(Station { depth: below, point })
    (at, above) = (next, below)
  }
}

// Puts the offsets of the bytes on either side of each cell in `edges`, and returns where the next
// line starts. Returns none unless the line is valid text with the right number of unquoted cells,
// and is followed by at least 16 more bytes, so that a cell can be read in whole words.
inline fn find_cells(text: [u8], start: Size, edit edges: [Int]) -> Size? {
  var at = start, count = 1, is_ascii = true
  edges[0] = start - 1
  loop {
    if at > text.size - window - 16 { return none }
    stops = masks.bitmask_x64(
      k => (text[at + k] == '\n') | (text[at + k] == '\r') | (text[at + k] == '"')
    )
    before_stop = ~stops & (stops -% 1)
    is_ascii &= masks.bitmask_x64(k => text[at + k] >= 0x80) & before_stop == 0
    var commas = masks.bitmask_x64(k => text[at + k] == ',') & before_stop
    if count + commas.count_ones() >= edges.size { return none }
    while commas != 0 {
      edges[count] = at + masks.first_set_bit(commas)
      commas = masks.clear_first_set_bit(commas)
      count += 1
    }

    at += masks.first_set_bit(stops)
    if stops != 0 { break }
  }

  if count != edges.size - 1 or (not is_ascii and text[start..at].utf8() is none) { return none }
  edges[count] = at
  if text[at] == '\n' { return at + 1 }
  if text[at] == '\r' and text[at + 1] == '\n' { at + 2 } else { none }
}

inline fn is_cell(text: [u8], edges: [Int], position: Size, expected: [u8]) -> Bool {
  text[edges[position] + 1..edges[position + 1]] == expected
}

inline fn number(text: [u8], edges: [Int], position: Size) -> Coordinate? {
  metres.parse_in(text, edges[position] + 1, edges[position + 1])
}
