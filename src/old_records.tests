import ./old_writer
import ./source { Source }

test "each record reads back, and there's none after the last" (items: List<List<u8>>) {
  var output = List<u8>()
  old_writer.put_records(edit output, items, (edit bytes, item) => bytes.extend(item))
  source = Source.loaded(output)
  var input = source.whole()
  records = read(edit input)
  expect records.count == items.size and input.size == 0
  for number, item in items { expect records.get(number) == item }
  expect records.map(record => record.list()) == items
  expect records.get(items.size) fails Damaged {}
}
