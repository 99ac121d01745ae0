// A list of numbers, any of which can be read without passing over the others:
//
//   count    how many there are
//   signed   the least of them
//   count    their width, which is from 1 to 7 bytes
//   bytes    how far each is above the least, lowest byte first

part proofs/columns

import ./fields {
  Damaged, after_number, count_at, has_number, is_copied, put_count, put_signed, signed_at,
}
import ./source { Region, Source }

type Width = Int where 1 <= it <= 7

// Wide enough for a coordinate, and for an offset in any file.
pub type Number = Int where -(1 << 55) <= it < 1 << 55

// What a column's heading says, and where its numbers start.
pub spec data Heading { count: Int, least: Int, width: Int, start: Int }

pub spec fn heading_at(file: [u8], at: Int) -> Heading {
  least_at = after_number(file, at)
  width_at = after_number(file, least_at)
  Heading {
    count: count_at(file, at),
    least: signed_at(file, least_at),
    width: count_at(file, width_at),
    start: after_number(file, width_at),
  }
}

pub spec fn Heading.end(self) -> Int { @start + @count * @width }

pub spec fn Heading.item(self, file: [u8], index: Int) -> Int {
  @least + number_in(file, @start + index * @width, @width)
}

// The numbers of the column that starts at `at`.
pub spec fn numbers_at(file: [u8], at: Int) -> List<Int> {
  opaque

  claim result.size == count_at(file, at)
  claim every index in 0..result.size { result[index] == heading_at(file, at).item(file, index) }

  range_list(0, count_at(file, at)).map(index => heading_at(file, at).item(file, index))
}

pub spec fn after_column(file: [u8], at: Int) -> Int { heading_at(file, at).end() }

// Whether a whole column starts at `at`.
pub spec fn has_column(file: [u8], at: Int) -> Bool {
  has_heading(file, at)
    and 1 <= heading_at(file, at).width <= 7
    and after_column(file, at) <= file.size
}

pub type Column {
  pub readonly count: Size,
  least: Number,
  width: Width,
  pub readonly bytes: Region,
}
  claim @bytes.size == @count * @width

pub spec fn Column.heading(self) -> Heading {
  Heading { count: @count, least: @least, width: @width, start: @bytes.start }
}

pub inline fn put<T>(edit output: List<u8>, items: [T], number_of: fn(T) -> Number) {
  spec at = old output.size
  claim output.starts_with(old output)
  claim has_column(output, at) and after_column(output, at) == output.size
  claim numbers_at(output, at).size == items.size
  claim every index, item in items { numbers_at(output, at)[index] == number_of(item) }

  var least = if items.first() is some(first) { number_of(first) } else { 0 }
  var most = least
  for done, item in items {
    invariant least <= most and every k in 0..done { least <= number_of(items[k]) <= most }

    (least, most) = (min(least, number_of(item)), max(most, number_of(item)))
  }

  width = max(1, (most - least).bit_width().ceil_div(8))

  put_heading(edit output, items.size, least, width)
  spec headed = output
  for done, item in items {
    invariant output.starts_with(headed) and output.size == headed.size + done * width
    invariant every k in 0..done {
      least + number_in(output, headed.size + k * width, width) == number_of(items[k])
    }

    spec before = output
    put_number(edit output, u64(number_of(item) - least), width)
    prove every k in 0..done {
      number_in(output, headed.size + k * width, width)
        == number_in(before, headed.size + k * width, width)
    } by {
      item_is_copied(before, headed.size, done, width, k, output, 0)
    }
  }

  proof heading_is_copied(headed, at, output, 0)
}

fn put_heading(edit output: List<u8>, count: Size, least: Number, width: Width) {
  claim output.starts_with(old output) and has_heading(output, old output.size)
  claim heading_at(output, old output.size) == Heading { count, least, width, start: output.size }

  put_count(edit output, count)
  put_signed(edit output, least)
  put_count(edit output, width)
}

inline fn put_number(edit output: List<u8>, number: u64, width: Width) {
  proved require number < 1 << (8 * width)
  claim output.starts_with(old output) and output.size == old output.size + width
  claim number_in(output, old output.size, width) == number

  output.put_le64(number)
  output.truncate(output.size - 8 + width)
}

pub fn read(edit input: Region) -> Column {
  claim if succeeds { identical(result.bytes.source, old input.source) }
  claim if succeeds { input.is_rest_of(old input, result.heading().end()) }
  claim every file: List<u8> {
    if succeeds and (old input).is_in(file) {
      result.heading() == heading_at(file, old input.start)
    }
  }

  count = input.count()
  least = Number.of(input.signed()) else fail Damaged {}
  width = Width.of(input.count()) else fail Damaged {}
  Column { count, least, width, bytes: input.cut(count * width) }
}

pub fn Column.get(self, index: Size) -> Int {
  claim if succeeds { index < @count }
  claim every file: List<u8> {
    if succeeds and @bytes.is_in(file) { result == @heading().item(file, index) }
  }

  var word = [u8(0); 8]
  @bytes.part(index * @width, @bytes.size).read_into(edit word[..@width])
  @least + Int(word.load_le64(0))
}

// A column in memory. Its bytes have 7 more after them, so that any number is one load of 8.
pub type Numbers { pub readonly count: Size, least: Number, width: Width, bytes: List<u8> }
  claim @bytes.size == @count * @width + 7

pub spec fn Numbers.all(self) -> List<Int> {
  opaque

  claim result.size == @count
  claim every index in 0..@count {
    result[index] == @least + number_in(@bytes, index * @width, @width)
  }

  range_list(0, @count).map(index => @least + number_in(@bytes, index * @width, @width))
}

pub fn Column.load(self) -> Numbers {
  claim if succeeds { result.count == @count }
  claim every file: List<u8> {
    if succeeds and @bytes.is_in(file) {
      every index in 0..@count { result.all()[index] == @heading().item(file, index) }
    }
  }

  var bytes = List.filled(@bytes.size + 7, u8(0))
  @bytes.read_into(edit bytes[..@bytes.size])

  Numbers { count: @count, least: @least, width: @width, bytes }
}

pub inline fn Numbers.get(self, index: Size) -> Int {
  require index < @count

  claim result == @all()[index]

  proof masked_word(@bytes, index * @width, @width)
  @least + Int(@bytes.load_le64(index * @width) & ((u64(1) << (8 * @width)) - 1))
}

test "each number reads back, and there's none after the last" (numbers: List<Number>) {
  var output = List<u8>()
  put(edit output, numbers, number => number)
  source = Source.loaded(output)
  var input = source.whole()
  column = read(edit input)
  expect column.count == numbers.size and input.size == 0
  for index, number in numbers {
    expect column.get(index) == number and column.load().get(index) == number
  }

  expect column.get(numbers.size) fails Damaged {}
}
