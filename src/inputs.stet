// Reads the CSV files that the user names, and says which of them is at fault.

import cli
import io
import ./angles { AngledWell }
import ./blocks
import ./problems { BadRow }
import ./source
import ./surveys

// What's wrong with one of the files that the user named.
pub data BadFile { name: Text, reason: Text }

// A block and its stations stay in a core's cache.
pub const block_size = 256 * 1024

// Opens a CSV file for `work`, and blames it for any bad row that `work` fails with.
pub fn with_csv<T: Owned>(
  file: cli.File,
  work: fn(io.File) -> T fails BadRow | BadFile | io.Error,
) -> T {
  work(io.open(file.path())) catch BadRow(row) {
    fail BadFile { name: file.text(), reason: "{row}" }
  }
}

// Fails if the file changed while `read_all` was reading it, since its blocks then needn't fit
// together.
pub fn read_unchanged<T: Owned, E>(input: io.File, read_all: fn(io.Stat) -> T fails E) -> T {
  before = input.stat()
  contents = read_all(before)
  source.fail_if_changed(input, before)
  contents
}

// Call this inside the `with_csv` of the starts' file, which is at fault if it has no header.
pub fn read_angles(file: cli.File, starts: surveys.Reader) -> List<AngledWell> {
  starts.fail_if_empty()
  with_csv(file, input => {
    var reader = angles.Reader()
    read_unchanged(input, _ => {
      blocks.read_each(input, block_size, text => reader.add_text(text, starts))
    })

    reader.finish()
  })
}
