import system { FakeDisk }

with Fs, Disk, FileInfo, FileControl = FakeDisk.new()

type BlockSize = Int where 1 <= it <= 40

fn check(text: [u8], size: Size, has_mark: Bool) {
  bytes = concat([if has_mark { byte_order_mark } else { "" }, text])
  io.save("wells.csv", bytes)
  file = io.open("wells.csv")

  var in_order = List<List<u8>>()
  read_each(file, size, block => in_order.push(block.list()))
  by_offset =
    List.filled_by(bytes.size.ceil_div(size), n => read_at(file, n * size, size).text().list())
  for blocks in [in_order, by_offset] {
    expect blocks.flat_map(block => block.lines().map(line => line.list()))
      == text.lines().map(line => line.list())
    expect blocks.flatten() == text
  }
}

test "blocks have every line once, and whole" (
  is_break: List<Bool>,
  size: BlockSize,
  has_mark: Bool,
) {
  check(is_break.map(ends_line => if ends_line { u8('\n') } else { u8('a') }), size, has_mark)
}

test "even a line that's much longer than a block" {
  long = "a".repeat(each(overlap + 97, overlap + 98, overlap + 99, 9 * overlap))
  check("b\n{long}\n{long}{each("", "\n")}", 100, false)
}
