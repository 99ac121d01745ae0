// Version 1's list of byte strings, any of which can be read without passing over the others:
//
//   count    how many records there are
//   count    how many bytes they have in all
//   offsets  where each record ends, in 8 bytes, lowest first
//   bytes    the records, end to end

must not panic

import ./fields { Damaged }
import ./source { Region }

const offset_size = 8

pub type Records { pub readonly count: Size, ends: Region, bytes: Region }

pub fn read(edit input: Region) -> Records {
  count = input.count()
  size = input.count()
  ends = input.cut(count * offset_size)
  Records { count, ends, bytes: input.cut(size) }
}

pub fn Records.get(self, number: Size) -> List<u8> {
  start = if number == 0 { 0 } else { @end_of(number - 1) }
  @bytes.part(start, @end_of(number)).bytes()
}

fn Records.end_of(self, number: Size) -> Int {
  at = number * offset_size
  @ends.part(at, at + offset_size).bytes().le_i64(0) else fail Damaged {}
}

// Reads all the records at once, and returns what `read_item` makes of each.
pub fn Records.map<T: Owned>(self, read_item: fn([u8]) -> T fails Damaged) -> List<T> {
  claim if succeeds { result.size == @count }

  (ends, bytes) = (@ends.bytes(), @bytes.bytes())
  var items = List<T>(), start = 0
  for number in 0..@count {
    end = ends.le_i64(number * offset_size) else fail Damaged {}
    items.push(read_item(bytes.slice(start, end) else fail Damaged {}))
    start = end
  }

  items
}
