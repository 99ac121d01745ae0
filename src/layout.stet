// Writes a table as `unicode.format_table` would, straight into its bytes. The first column has
// names, and the others are aligned right.

import unicode
import ./units { Unit }

const gap = 2

// Such text is shown as it is, and takes a column for each byte.
pub simd fn is_plain(text: Str) -> Bool {
  var odd: u8 = 0
  for byte in text.bytes { odd |= u8(Int(byte -% ' ' > '~' - ' ')) }
  odd == 0
}

// Returns the name without anything that could move the cursor.
fn shown(name: Str) -> Text {
  unicode.format_table([["{name}", "|"]], []).trim_suffix("  |\n")
}

pub fn width_of(name: Str) -> Int {
  if is_plain(name) { name.size } else { unicode.display_width(shown(name)) }
}

// The bytes in a row that has a plain name and one figure, with its line feed.
pub inline fn plain_row_size(name_width: Int, width: Int) -> Int { name_width + gap + width + 1 }

// `bytes` is blank from `size` on, so padding costs nothing.
pub type Page { unit: Unit, bytes: List<u8>, size: Size = 0 }

// The page grows if it has to.
pub fn Page.new(unit: Unit, expected_size: Size) -> Page {
  Page { unit, bytes: List.filled(expected_size, u8(' ')) }
}

// Moves past some blanks, and returns where they start.
inline fn Page.advance(edit self, count: Int) -> Size {
  start = @size
  @size += count
  if @size > @bytes.size { @bytes.grow_to(2 * @size, ' ') }
  start
}

pub inline fn Page.add(edit self, text: Str) {
  start = @advance(text.size)
  @bytes[start..@size].copy_from(text)
}

// Adds a row that has a plain name and a figure. The name is part of a longer text, which usually
// lets it be copied as one vector, with blanks in place of what follows it.
pub inline fn Page.add_plain_row(
  edit self,
  names: [u8],
  start: Int,
  end: Int,
  name_width: Int,
  figure: Int,
  width: Int,
) {
  at = @advance(plain_row_size(name_width, width))
  edit row = @bytes[at..@size]
  if end - start <= 16 and start + 16 <= names.size and row.size >= 16 {
    (from, to) = (names[start..start + 16], u8(end - start))
    var cell = [u8(0); 16]
    for k in 0..16 {
      cell[k] = if u8(k) < to { from[k] } else { ' ' }
    }

    row[..16].copy_from(cell)
  } else {
    row[..end - start].copy_from(names[start..end])
  }

  @unit.write(edit row[..row.size - 1], figure)
  row[row.size - 1] = '\n'
}

pub fn Page.add_name(edit self, name: Str, width: Int) {
  if is_plain(name) {
    @add(name)
    _ = @advance(width - name.size)
    return
  }

  cell = shown(name)
  @add(cell)
  _ = @advance(width - unicode.display_width(cell))
}

pub inline fn Page.add_word(edit self, word: Str, width: Int) {
  _ = @advance(gap + width - word.size)
  @add(word)
}

pub inline fn Page.add_figure(edit self, figure: Int, width: Int) {
  start = @advance(gap + width)
  @unit.write(edit @bytes[start..@size], figure)
}

pub inline fn Page.end_line(edit self) {
  at = @advance(1)
  @bytes[at] = '\n'
}

pub fn Page.finish(take self) -> List<u8> {
  @bytes.truncate(@size)
  take @bytes
}
