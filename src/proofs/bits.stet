// Why a number that's put among the bits reads back.

part of bits

spec fn byte_at(bytes: [u8], at: Int) -> u64 {
  if 0 <= at < bytes.size { u64(bytes[at]) } else { 0 }
}

spec fn word_at(bytes: [u8], at: Int) -> u64 {
  low = byte_at(bytes, at) | byte_at(bytes, at + 1) << 8 | byte_at(bytes, at + 2) << 16
  middle =
    byte_at(bytes, at + 3) << 24 | byte_at(bytes, at + 4) << 32 | byte_at(bytes, at + 5) << 40
  low | middle | byte_at(bytes, at + 6) << 48 | byte_at(bytes, at + 7) << 56
}

proof fn word_is_joined(partial: u64, used: Int, number: u64, width: Width) {
  require 0 <= used < 8, partial <= mask(used), number <= mask(width)

  claim partial | (number <<% used) <= mask(used + width)
}

proof fn last_byte_is_partial(word: u64, total: Int) {
  require 0 <= total < 64, word <= mask(total)

  spec partial = word >> (8 * (total / 8))
  claim partial <= mask(total % 8) and partial & 255 & mask(total % 8) == partial
}

proof fn word_is_stored(bytes: [u8], at: Int, word: u64, total: Int) {
  require 0 <= total < 64, word <= mask(total)
  require every k in 0..total / 8 { byte_at(bytes, at + k) == (word >> (8 * k)) & 255 }
  require byte_at(bytes, at + total / 8) & mask(total % 8) == word >> (8 * (total / 8))

  claim word_at(bytes, at) & mask(total) == word by { cases total / 8 }
}

proof fn word_is_split(stored: u64, partial: u64, used: Int, number: u64, width: Width) {
  require 0 <= used < 8, partial <= mask(used), number <= mask(width)
  require stored & mask(used + width) == partial | (number <<% used)

  claim stored & 255 & mask(used) == partial and (stored >> used) & mask(width) == number
}

pub proof fn joined_fits(low: u64, low_width: Width, high: u64, high_width: Width) {
  require low_width + high_width <= max_width, low <= mask(low_width), high <= mask(high_width)

  claim (high <<% low_width) | low <= mask(low_width + high_width)
}

// Two numbers that were put as one can be read apart.
pub proof fn field_is_split(
  bytes: [u8],
  position: Int,
  low: u64,
  low_width: Width,
  high: u64,
  high_width: Width,
) {
  require position >= 0,
    low_width + high_width <= max_width,
    low <= mask(low_width),
    high <= mask(high_width)
  require field_at(bytes, position, low_width + high_width) == (high <<% low_width) | low

  claim field_at(bytes, position, low_width) == low
  claim field_at(bytes, position + low_width, high_width) == high

  (at, used) = (position / 8, position % 8)
  skipped = (used + low_width) / 8
  word_is_shifted(bytes, at, skipped)
  shifts_add(word_at(bytes, at), used, low_width)
  parts_of_word(word_at(bytes, at) >> used, low, low_width, high, high_width)
  same_field(word_at(bytes, at), word_at(bytes, at + skipped), used + low_width, high_width)
}

proof fn word_is_shifted(bytes: [u8], at: Int, skipped: Int) {
  require 0 <= skipped < 8

  claim (word_at(bytes, at + skipped) <<% (8 * skipped)) >> (8 * skipped)
    == word_at(bytes, at) >> (8 * skipped)
}

proof fn parts_of_word(word: u64, low: u64, low_width: Width, high: u64, high_width: Width) {
  require low_width + high_width <= max_width, low <= mask(low_width), high <= mask(high_width)
  require word & mask(low_width + high_width) == (high <<% low_width) | low

  claim word & mask(low_width) == low and (word >> low_width) & mask(high_width) == high

  (whole, lower, upper) = (mask(low_width + high_width), mask(low_width), mask(high_width))
  halves_are_split(word, whole, low, low_width, high, upper)
}

proof fn halves_are_split(word: u64, whole: u64, low: u64, width: Width, high: u64, upper: u64) {
  require whole & mask(width) == mask(width),
    whole >> width == upper,
    low <= mask(width),
    high <= upper
  require word & whole == (high <<% width) | low

  claim word & mask(width) == low and (word >> width) & upper == high
}

proof fn shifts_add(word: u64, first: Int, second: Width) {
  require 0 <= first < 8

  claim (word >> first) >> second == word >> (first + second)
}

proof fn same_field(word: u64, later: u64, start: Int, width: Width) {
  spec skipped = 8 * (start / 8)

  require 0 <= start, start + width < 64, (later <<% skipped) >> skipped == word >> skipped

  claim (later >> (start % 8)) & mask(width) == (word >> start) & mask(width)
}
