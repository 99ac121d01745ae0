// The rules for `pack`'s output: what it may replace, how it's saved, and what's kept out of it.
//
// An output is saved in one of two ways, and it's the library that knows which will work:
// - A regular file, a link to one or a free name is saved *in pieces* as the surveys are read,
//   which takes little memory. They go to a hidden file, which takes the output's place at the end.
// - A device, or a descriptor such as /dev/stdout, can't be replaced like that. The file is kept in
//   memory and saved *whole*, so that nothing is sent if a row turns out to be bad.

import cli
import file_changes { Writer }
import io
import ./builder { Builder }
import ./inputs { BadFile }
import ./packed
import ./summary { Summary }

// The two flags say whether that stream leads to the file, under whatever name.
pub type Output { file: cli.File, is_stdout: Bool, is_stderr: Bool }

// Fails if the file is one of the inputs.
pub fn Output.new(file: cli.File, wells_file: cli.File, angles_file: cli.File?) -> Output {
  is_angles = angles_file is some(named) and io.is_same_file(named.path(), file.path())
  if is_angles or io.is_same_file(wells_file.path(), file.path()) {
    fail BadFile { name: file.text(), reason: "the packed file would replace the surveys" }
  }

  Output {
    file,
    is_stdout: io.is_same_file(file.path(), "/dev/stdout"),
    is_stderr: io.is_same_file(file.path(), "/dev/stderr"),
  }
}

// The file is written this much at a time.
const write_size = 256 * 1024

// Takes the file from the packer as it's made. Without a writer, it leaves all of it there.
pub unique type Sink { writer: Writer? }

// Moves the sink out, for a closure that has only borrowed it.
pub fn Sink.take(edit self) -> Sink { Sink { writer: @writer.take() } }

pub fn Sink.drain(edit self, edit file: Builder) {
  if edit @writer is some(writer) { file.save_pieces(write_size, bytes => writer.add(bytes)) }
}

// What packing leaves. `unsaved` is the part of the file that the sink hasn't taken.
//
// The sink has to move between cores with the packer, so it can't just be edited in place. It's
// lent for the whole job, and comes back here.
pub data Finished { sink: Sink, unsaved: List<u8>, summary: Summary }

// Calls `pack` once, and saves what it makes.
pub fn Output.save<E>(self, pack: fn(take Sink) -> Finished fails E | io.Error) -> Summary {
  if @save_in_pieces(pack) is some(saved) { return saved }
  Finished { unsaved, summary, .. } = pack(Sink { writer: none })

  // Standard output or error is only added to, but the file behind another descriptor is replaced.
  if not (@is_stdout or @is_stderr) { @fail_unless_replaceable() }
  io.save(@file.path(), unsaved)
  summary
}

// Returns none, without calling `pack`, if the output can't be saved in this way.
fn Output.save_in_pieces<E>(self, pack: fn(take Sink) -> Finished fails E | io.Error) -> Summary? {
  var saved: Summary? = none, has_begun = false
  file_changes.save_by_writer(@file.path(), (edit writer) => {
    has_begun = true
    @fail_unless_replaceable()
    Finished { sink, unsaved, summary } = pack(Sink { writer: writer.take() })
    writer = take sink.writer else panic("the writer is only lent")
    writer.add(unsaved)
    saved = summary

    // Something else may have been saved there while the surveys were read.
    @fail_unless_replaceable()
  }) catch io.Error(error) {
    // The library turns down an output with an ordinary error, before it begins. Any later error is
    // a real one, and there's no trying again, since surveys from a pipe can only be read once.
    if has_begun { fail error }
  }

  saved
}

// A regular file may only be replaced if it's empty or a packed one. Nothing else is opened, since
// reading a pipe would take its bytes.
fn Output.fail_unless_replaceable(self) {
  stat = io.stat(@file.path()) else return
  if stat.kind is not :file or stat.size == 0 { return }
  start = io.open(@file.path()).read_exact(0, packed.magic.size)
  if start is some(bytes) and bytes == packed.magic.bytes { return }
  fail BadFile { name: @file.text(), reason: "it isn't a packed file, so pack won't replace it" }
}

// Prints the totals and then the warnings, except where they'd become part of the packed file.
pub fn Output.print_summary(self, summary: Summary) {
  if not @is_stdout { io.write_stdout(summary.totals()) }
  if @is_stderr { return }

  // Every well in a basin may need a line, so they're written all at once.
  warnings = summary.warnings()
  if not warnings.is_empty() { io.print_error(warnings.join("\n")) }
}
