// The fast path of batches.stet, for rows that only add a station to the well of the row before. It
// reports no errors. It stops at any row that it isn't sure of, and leaves that to the slow path.
//
// Such a row is a *head*, which names the well and repeats the row before, and then a *tail*, which
// has the numbers. Apart from their digits, a file's tails come in a few *shapes*. Each shape is
// worked out once, and then says where to find the digits of all four numbers at a stroke.

import masks
import ./bores { Station, station_at }
import ./survey_rows { Header }

// A tail has to fit in this many bytes, with its line ending.
const window = 64
type Window = [u8; window]
type Offset = u8 where it < window

// Each number gets 16 places. A float holds any 15 digits exactly.
const places = 16
const max_digits = 15

// A tail has this shape if no byte's exclusive or with `pattern` is above its `limit`. That also
// turns each digit into its value. `sources` says which byte each place of each number comes from.
//
// A number's millimetres are the digits in its places over its divisor, which has its sign.
//
// Most numbers have at most 9 digits and then 3 decimals. Those are lined up as millimetres.
// If a shape has any other, it `needs_rounding`.
data Shape {
  pattern: Window,
  limit: Window,
  sources: [Offset; window],
  divisors: [F64; 4],
  needs_rounding: Bool = false,
}

const slot_bits = 10
const max_shapes = 255

// This is 2^64 over the golden ratio, as in Fibonacci hashing. Multiplying by it mixes every bit of
// a tail's punctuation into the top ones, which choose the slot. A clash only costs time.
const slot_multiplier: u64 = 0x9e37_79b9_7f4a_7c15

// A slot has the number of the last shape whose punctuation led to it, counting from 1.
pub type QuickRows {
  first_cell: Size,
  cell_count: Size,
  positions: [Size; 4],
  slots: [u8; 1 << slot_bits],
  shapes: List<Shape> = [],
}

// Returns none unless the well and its radius come before the other numbers.
pub fn for_header(header: Header) -> QuickRows? {
  positions = [header.depth, header.east, header.north, header.elevation]
  first_cell = try positions.min()
  if max(header.well, header.radius) > first_cell { return none }
  QuickRows {
    first_cell,
    cell_count: header.width - first_cell,
    positions,
    slots: [0; 1 << slot_bits],
  }
}

// Returns the size of the head of a line that's a whole, valid row.
pub fn QuickRows.head_size(self, line: [u8]) -> Size? {
  var end = line.size
  for _ in 0..@cell_count { end = try line[..end].find_last(',') }
  if line[end..].has('"') { none } else { end + 1 }
}

// Adds the stations of the lines from `start` on that have the head at `head_start`, and returns
// where they end.
pub simd fn QuickRows.add_stations(
  edit self,
  text: [u8],
  head_start: Size,
  head_size: Size,
  start: Size,
  edit stations: List<Station>,
) -> Size {
  require head_start <= start <= text.size

  var at = start, above = stations.last() else return start
  while at + head_size + window <= text.size {
    if not are_same(text, at, head_start, head_size) { break }
    tail = window_at(text, at + head_size)
    ends = masks.bitmask_x64(k => tail[k] == '\n')
    punctuation = masks.bitmask_x64(k => tail[k] ^ '0' > 9) & (ends ^ (ends -% 1))
    slot = Int((punctuation *% slot_multiplier) >> (64 - slot_bits))
    if @shapes.get(Int(@slots[slot]) - 1) is some(shape) and shape.fits(tail) {
      station = shape.station(tail) else break
      if not station.can_follow(above) { break }
      stations.push(station)
      (at, above) = (at + head_size + masks.first_set_bit(ends) + 1, station)
    } else if not @learn(text[at + head_size..][..window], slot) {
      break
    }
  }

  at
}

inline fn window_at(text: [u8], start: Int) -> Window {
  require 0 <= start <= text.size - window

  var bytes = [u8(0); window]
  for k in 0..window { bytes[k] = text[start + k] }
  bytes
}

inline fn are_same(text: [u8], at: Size, earlier: Size, size: Size) -> Bool {
  require earlier <= at, at + size + window <= text.size

  if size >= window { return text[at..at + size] == text[earlier..earlier + size] }
  masks.first_set_bit(masks.bitmask_x64(k => text[at + k] != text[earlier + k])) >= size
}

inline fn Shape.fits(self, tail: Window) -> Bool {
  masks.bitmask_x64(k => tail[k] ^ @pattern[k] > @limit[k]) == 0
}

inline fn Shape.station(self, tail: Window) -> Station? {
  var values = [u8(0); window], digits = [u8(0); window]
  for k in 0..window { values[k] = tail[k] ^ @pattern[k] }
  for k in 0..window { digits[k] = values[Int(@sources[k])] }

  var twos = [i16(0); 32], fours = [i32(0); 16]
  for k in 0..32 { twos[k] = i16(digits[2 * k]) * 10 + i16(digits[2 * k + 1]) }
  for k in 0..16 { fours[k] = i32(twos[2 * k]) * 100 + i32(twos[2 * k + 1]) }
  if @needs_rounding { return @rounded_station(fours) }

  var numbers = [0; 4]
  for k in 0..4 {
    size =
      Int(fours[4 * k + 1]) * 100_000_000 + Int(fours[4 * k + 2]) * 10_000 + Int(fours[4 * k + 3])
    numbers[k] = if @divisors[k] < 0.0 { -size } else { size }
  }

  station_at(numbers[0], numbers[1], numbers[2], numbers[3])
}

// Gives what `Unit.parse` would. Both floats are exact, so a half comes out exactly. Any other
// quotient is over a part in 10^15 from a half, which is more than one division can move it.
inline fn Shape.rounded_station(self, fours: [i32; 16]) -> Station? {
  var numbers = [0.0; 4]
  for k in 0..4 {
    high = F64(fours[4 * k]) * 1e12 + F64(fours[4 * k + 1]) * 1e8
    digits = high + (F64(fours[4 * k + 2]) * 1e4 + F64(fours[4 * k + 3]))
    numbers[k] = (digits / @divisors[k]).round()
  }

  station_at(
    try numbers[0].to_int(),
    try numbers[1].to_int(),
    try numbers[2].to_int(),
    try numbers[3].to_int(),
  )
}

// Puts the shape of the tail that starts these bytes in a slot, or returns false if it isn't plain.
fn QuickRows.learn(edit self, bytes: [u8], slot: Int) -> Bool {
  shape = @shape_of(bytes) else return false
  if @shapes.size == max_shapes {
    @shapes.clear()
    @slots.fill(0)
  }

  @shapes.push(shape)
  @slots[slot] = u8(@shapes.size)
  true
}

fn QuickRows.shape_of(self, bytes: [u8]) -> Shape? {
  end = try bytes.find('\n')
  tail = bytes[..end].strip_suffix("\r") else bytes[..end]
  if not tail.is_ascii() or tail.has('"') or tail.has('\r') or tail.has(0) { return none }

  // The line feed is never a digit, so it fills the unused places with zeros.
  var shape = Shape {
    pattern: [0; window],
    limit: [0xff; window],
    sources: [u8(end); window],
    divisors: [1.0; 4],
  }

  for k, byte in bytes[..end + 1] {
    (shape.pattern[k], shape.limit[k]) = if byte.is_digit() { ('0', 9) } else { (byte, 0) }
  }

  var start = 0, count = 0
  for cell in tail.split(',') {
    if @positions.find(Size(@first_cell + count)) is some(number) {
      blanks = cell.size - cell.trim_start().size
      if not shape.place(number, cell.trim(), start + blanks) { return none }
    }

    (start, count) = (start + cell.size + 1, count + 1)
  }

  if count == @cell_count { shape } else { none }
}

// Notes where a number's digits are, or returns false if it has more than a minus, digits and a
// point.
fn Shape.place(edit self, number: Int, cell: [u8], start: Int) -> Bool {
  sign_size = Int(cell.starts_with("-"))
  point = cell.find_or_end('.')
  (whole, decimals) = (point - sign_size, max(0, cell.size - point - 1))
  zeros = max(0, 3 - decimals)
  if whole + decimals == 0 or whole + decimals + zeros > max_digits { return false }
  if whole > 9 or decimals > 3 { @needs_rounding = true }
  @divisors[number] = F64((1 - 2 * sign_size) * Int(10).pow(decimals + zeros - 3))

  var place = (number + 1) * places - zeros - decimals - whole
  for k in sign_size..cell.size {
    if k == point { continue }
    if not cell[k].is_digit() { return false }
    @sources[place] = u8(start + k)
    place += 1
  }

  true
}
