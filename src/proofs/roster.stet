// What a roster's bytes mean.

part of roster

spec fn ends_start(file: [u8], at: Int) -> Int { after_column(file, after_column(file, at)) }

spec fn names_among(text: [u8], ends: [Int]) -> List<List<u8>> {
  opaque

  claim result.size == ends.size
  claim every well in 0..ends.size { result[well] == name_among(text, ends, well) }

  range_list(0, ends.size).map(well => name_among(text, ends, well))
}

spec fn name_among(text: [u8], ends: [Int], well: Int) -> List<u8> {
  if not (0 <= well < ends.size) { return [] }
  start = if well == 0 { 0 } else { ends[well - 1] }
  if 0 <= start <= ends[well] <= text.size { text[start..ends[well]] } else { [] }
}

pub spec fn after_roster(file: [u8], at: Int) -> Int {
  after_sized(file, after_column(file, ends_start(file, at)))
}

// Whether a whole roster starts at `at`.
pub spec fn has_roster(file: [u8], at: Int) -> Bool {
  has_column(file, at)
    and has_column(file, after_column(file, at))
    and has_column(file, ends_start(file, at))
    and has_number(file, after_column(file, ends_start(file, at)))
    and after_roster(file, at) <= file.size
}

// A roster means the same wherever its bytes are put, and whatever follows them.
pub proof fn roster_is_copied(from: [u8], at: Int, to: [u8], shift: Int) {
  require has_roster(from, at), is_copied(from, at, after_roster(from, at), to, shift)

  claim names_at(to, at + shift) == names_at(from, at)

  (north, ends) = (after_column(from, at), ends_start(from, at))
  text = after_column(from, ends)
  columns.column_is_copied(from, at, to, shift)
  columns.column_is_copied(from, north, to, shift)
  columns.column_is_copied(from, ends, to, shift)
  fields.number_is_copied(from, text, to, shift)
}
