// The command line, and all that opens a file.

import cli
import io
import system
import ./bores { Bore, Wells }
import ./builder
import ./fields { Damaged }
import ./geometry { Length }
import ./metres
import ./packed
import ./plan { Plan }
import ./query
import ./rows { BadRow }
import ./source { Source }
import ./surveys

// Lists the old wells that come near a planned drilling path.
type Command =
  | pack(wells: cli.File, PackOptions)  // pack the surveys in a CSV file into a small file
  | near(packed: cli.File, plan: cli.File, NearOptions)  // list the wells near a planned path

data PackOptions {
  out: cli.File,  // the packed file to write
}

data NearOptions {
  within: Metres,  // list a well if its clearance is this many metres or less
}

data Metres { millimetres: Length }

Metres is Shown {
  fn text(self) -> Text { metres.format(@millimetres) }
}

Metres is FromText {
  misfit = "must be a number from 0 to 1000000000"

  fn read(text: Str) -> Metres? {
    Metres { millimetres: try Length.of(try metres.parse(text)) }
  }
}

Command is cli.Cli
NearOptions is cli.Cli { within as "--within METRES" }
PackOptions is cli.Cli { out as "-o --out FILE" }

// What's wrong with one of the files that the user named.
data BadFile { name: Text, reason: Text }

const byte_order_mark = "\u{feff}"
const block_size = 64 * 1024

// Passes on the input in blocks of whole lines.
fn each_block<E>(take input: io.Reader, add: fn([u8]) fails E | io.Error) {
  _ = input.fill(byte_order_mark.size)
  if input.buffered().starts_with(byte_order_mark) { input.skip(byte_order_mark.size) }

  var wanted = block_size
  while input.fill(wanted) >= wanted {
    size = (input.buffered().find_last('\n') else -1) + 1
    add(input.buffered()[..size])
    input.skip(size)
    wanted = max(block_size, 2 * input.buffered().size)
  }

  add(input.buffered())
}

fn read_wells(file: cli.File) -> Wells {
  var reader = surveys.Reader.new()
  {
    each_block(io.reader(file.path()), text => reader.add_text(text))
    reader.finish()
  } catch BadRow(row) {
    fail BadFile { name: file.text(), reason: "{row}" }
  }
}

fn pack(input: cli.File, output: cli.File) {
  if io.is_same_file(input.path(), output.path()) {
    fail BadFile { name: output.text(), reason: "the packed file would replace the surveys" }
  }

  wells = read_wells(input)
  file = builder.encode(wells)
  io.save(output.path(), file)
  io.write_stdout(
    "Packed {wells.surveyed.size} surveyed and {wells.unsurveyed.size} unsurveyed wells "
      + "into {file.size} bytes.\n"
  )
}

fn read_plan(file: cli.File) -> Bore {
  wells = read_wells(file)
  if wells.surveyed.size != 1 or not wells.unsurveyed.is_empty() {
    fail BadFile { name: file.text(), reason: "a plan must be one well, with two stations or more" }
  }

  wells.surveyed[0].bore
}

fn answer(take file: io.File, plan: Plan, within: Length) -> (List<u8>, List<u8>) {
  before = file.stat()
  if before.kind is not :file { return query.answer(:loaded(file.read_all()), plan, within) }

  // The search and the checksum read the file separately, so they have to see the same one.
  stored = Source.on_disk(file, Size(before.size))
  stored.fail_if_changed(() => query.answer(stored, plan, within))
}

// The whole report is made before any of it is printed, so a failure can't leave a shorter one.
fn near(packed_file: cli.File, plan_file: cli.File, within: Length) {
  plan = Plan(read_plan(plan_file))
  (nearby, unsurveyed) = answer(io.open(packed_file.path()), plan, within) catch e {
    reason: Text = match e {
      packed.Unrecognized(_) => "it isn't a packed file that this version can read"
      Damaged(_) => "it's damaged, so pack the surveys again"
      io.Error(error) => fail error
    }

    fail BadFile { name: packed_file.text(), reason }
  }

  io.write_stdout(nearby)
  io.write_stdout(unsurveyed)
}

fn run(command: Command) {
  match command {
    :pack(wells, options) => pack(wells, options.out)
    :near(packed_file, plan_file, options) =>
      near(packed_file, plan_file, options.within.millimetres)
  }
}

fn main() -> u8 {
  command = cli.read<Command>("oldbores") catch e { return cli.report(e) }
  run(command) catch e {
    message = match e {
      BadFile(file) => "{file.name}: {file.reason}"
      io.Error(error) => "{error.unquoted()}"
    }

    return io.report(1, "oldbores: {system.unquoted_line(message)}")
  }

  0
}
