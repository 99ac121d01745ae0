// A number means the same wherever its bytes are put, and whatever follows them.

part of fields

pub spec fn is_same_number(from: [u8], at: Int, to: [u8], shift: Int) -> Bool {
  count_at(to, at + shift) == count_at(from, at)
    and signed_at(to, at + shift) == signed_at(from, at)
    and after_number(to, at + shift) == after_number(from, at) + shift
}

pub proof fn number_is_copied(from: [u8], at: Int, to: [u8], shift: Int) {
  require has_number(from, at), is_copied(from, at, after_number(from, at), to, shift)

  claim is_same_number(from, at, to, shift)

  size = leb128.end(from[at..], 0)
  same_end(from[at..], to[at + shift..], 0)
  same_value(from[at..], to[at + shift..], size)
}

pub proof fn sized_is_copied(from: [u8], at: Int, to: [u8], shift: Int) {
  require has_sized(from, at), is_copied(from, at, after_sized(from, at), to, shift)

  claim has_sized(to, at + shift) and sized_at(to, at + shift) == sized_at(from, at)

  number_is_copied(from, at, to, shift)
}

proof fn same_end(a: [u8], b: [u8], at: Int) {
  require at >= 0, 0 < leb128.end(a, at) <= b.size
  require every k in 0..leb128.end(a, at) { a[k] == b[k] }
  decreases 10 - at

  claim leb128.end(b, at) == leb128.end(a, at) and at < leb128.end(a, at)

  if a[at] >= 128 { same_end(a, b, at + 1) }
}

proof fn same_value(a: [u8], b: [u8], size: Int) {
  require size <= a.size, size <= b.size, every k in 0..size { a[k] == b[k] }

  claim leb128.value(a, size) == leb128.value(b, size)

  if size > 0 { same_value(a, b, size - 1) }
}
