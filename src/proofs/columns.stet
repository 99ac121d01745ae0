// A column means the same wherever its bytes are put, and whatever follows them.

part of columns

// The number in `width` bytes, lowest first.
spec fn number_in(file: [u8], at: Int, width: Int) -> Int {
  opaque
  low = byte_of(file, at, width, 0)
    + (byte_of(file, at, width, 1) << 8)
    + (byte_of(file, at, width, 2) << 16)
  middle = (byte_of(file, at, width, 3) << 24) + (byte_of(file, at, width, 4) << 32)
  low + middle + (byte_of(file, at, width, 5) << 40) + (byte_of(file, at, width, 6) << 48)
}

spec fn byte_of(file: [u8], at: Int, width: Int, place: Int) -> Int {
  if place < width and 0 <= at + place < file.size { Int(file[at + place]) } else { 0 }
}

spec fn has_heading(file: [u8], at: Int) -> Bool {
  least_at = after_number(file, at)
  has_number(file, at)
    and has_number(file, least_at)
    and has_number(file, after_number(file, least_at))
}

proof fn masked_word(bytes: [u8], at: Int, width: Width) {
  require 0 <= at, at + 8 <= bytes.size

  claim Int(bytes.load_le64(at) & ((u64(1) << (8 * width)) - 1)) == number_in(bytes, at, width)
}

proof fn item_is_copied(
  from: [u8],
  start: Int,
  count: Int,
  width: Width,
  index: Int,
  to: [u8],
  shift: Int,
) {
  require 0 <= index < count, is_copied(from, start, start + count * width, to, shift)

  spec at = start + index * width
  claim number_in(to, at + shift, width) == number_in(from, at, width)
}

proof fn heading_is_copied(from: [u8], at: Int, to: [u8], shift: Int) {
  spec heading = heading_at(from, at)

  require has_heading(from, at), is_copied(from, at, heading.start, to, shift)

  claim has_heading(to, at + shift)
  claim heading_at(to, at + shift) == Heading { ..heading, start: heading.start + shift }

  fields.number_is_copied(from, at, to, shift)
  fields.number_is_copied(from, after_number(from, at), to, shift)
  fields.number_is_copied(from, after_number(from, after_number(from, at)), to, shift)
}

pub proof fn column_is_copied(from: [u8], at: Int, to: [u8], shift: Int) {
  require has_column(from, at), is_copied(from, at, after_column(from, at), to, shift)

  claim has_column(to, at + shift)
    and after_column(to, at + shift) == after_column(from, at) + shift
  claim numbers_at(to, at + shift) == numbers_at(from, at)

  heading_is_copied(from, at, to, shift)
}
