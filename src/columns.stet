// A list of numbers, any of which can be read without passing over the others:
//
//   count    how many there are
//   signed   the least of them
//   count    their width, which is from 1 to 7 bytes
//   bytes    how far each is above the least, lowest byte first

import ./fields { Damaged, put_count, put_signed }
import ./source { Region, Source }

type Width = Int where 1 <= it <= 7

// Wide enough for a coordinate, and for an offset in any file.
pub type Number = Int where -(1 << 55) <= it < 1 << 55

pub type Column { pub readonly count: Size, least: Number, width: Width, bytes: Region }
  claim @bytes.size == @count * @width

pub inline fn put<T>(edit output: List<u8>, items: [T], number_of: fn(T) -> Number) {
  var least = if items.first() is some(first) { number_of(first) } else { 0 }
  var most = least
  for item in items {
    (least, most) = (min(least, number_of(item)), max(most, number_of(item)))
  }

  width = max(1, (most - least).bit_width().ceil_div(8))

  put_count(edit output, items.size)
  put_signed(edit output, least)
  put_count(edit output, width)
  for item in items {
    output.put_le64(u64(number_of(item) - least))
    output.truncate(output.size - 8 + width)
  }
}

pub fn read(edit input: Region) -> Column {
  count = input.count()
  least = Number.of(input.signed()) else fail Damaged {}
  width = Width.of(input.count()) else fail Damaged {}
  Column { count, least, width, bytes: input.cut(count * width) }
}

pub fn Column.get(self, index: Size) -> Int {
  var word = [u8(0); 8]
  @bytes.part(index * @width, @bytes.size).read_into(edit word[..@width])
  @least + Int(word.load_le64(0))
}

// A column in memory. Its bytes have 7 more after them, so that any number is one load of 8.
pub type Numbers { pub readonly count: Size, least: Number, width: Width, bytes: List<u8> }
  claim @bytes.size == @count * @width + 7

pub fn Column.load(self) -> Numbers {
  var bytes = List.filled(@bytes.size + 7, u8(0))
  @bytes.read_into(edit bytes[..@bytes.size])
  Numbers { count: @count, least: @least, width: @width, bytes }
}

pub inline fn Numbers.get(self, index: Size) -> Int {
  require index < @count

  @least + Int(@bytes.load_le64(index * @width) & ((u64(1) << (8 * @width)) - 1))
}

test "each number reads back, and there's none after the last" (numbers: List<Number>) {
  var output = List<u8>()
  put(edit output, numbers, number => number)
  source = Source.loaded(output)
  var input = source.whole()
  column = read(edit input)
  expect column.count == numbers.size and input.size == 0
  for index, number in numbers {
    expect column.get(index) == number and column.load().get(index) == number
  }

  expect column.get(numbers.size) fails Damaged {}
}
