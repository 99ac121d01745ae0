import random
import ./source { Source }

fn check(bytes: [u8], cut: Size) {
  file = Source.loaded(bytes.list())
  expect share(file.whole(), 0, cut) ^ share(file.whole(), cut, bytes.size) == crc.crc32c(0, bytes)
}

test "two shares make the checksum" (first: List<u8>, second: List<u8>) {
  check(first + second, first.size)
}

test "two shares of several buffers make the checksum" {
  var rng = random.new(1)
  bytes = List.filled_by(3 * buffer_size + 77, _ => u8(rng.below(256)))
  check(bytes, each(1, buffer_size, 2 * buffer_size + 1))
}
