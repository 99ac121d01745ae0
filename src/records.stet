// A list of byte strings, any of which can be read without passing over the others:
//
//   count    how many records there are
//   count    how many bytes they have in all
//   offsets  where each record ends, in 8 bytes, lowest first
//   bytes    the records, end to end

must not panic

import ./fields { Damaged, Fields, put_count }

const offset_size = 8

pub type Records { pub readonly count: Size, ends: [u8], bytes: [u8] }

pub inline fn put<T>(edit output: List<u8>, items: [T], put_item: fn(edit List<u8>, T)) {
  var ends = List<u8>(), bytes = List<u8>()
  for item in items {
    put_item(edit bytes, item)
    ends.put_le64(u64(bytes.size))
  }

  put_count(edit output, items.size)
  put_count(edit output, bytes.size)
  output.extend(ends)
  output.extend(bytes)
}

pub fn read(edit input: Fields) -> Records {
  count = input.count()
  size = input.count()
  ends = input.bytes(count * offset_size)
  Records { count, ends, bytes: input.bytes(size) }
}

pub fn Records.get(self, number: Size) -> [u8] {
  start = if number == 0 { 0 } else { @end_of(number - 1) }
  @bytes.slice(start, @end_of(number)) else fail Damaged {}
}

fn Records.end_of(self, number: Size) -> Int {
  @ends.le_i64(number * offset_size) else fail Damaged {}
}

test "each record reads back, and there's none after the last" (items: List<List<u8>>) {
  var output = List<u8>()
  put(edit output, items, (edit bytes, item) => bytes.extend(item))
  var input = Fields { rest: output }
  records = read(edit input)
  expect records.count == items.size and input.rest.is_empty()
  for number, item in items { expect records.get(number) == item }
  expect records.get(items.size) fails Damaged {}
}
