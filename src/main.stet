// The command line, and all that opens a file.

import cli
import cores
import file_changes { Writer }
import io
import system
import ./blocks
import ./bores { Bore }
import ./fields { Damaged }
import ./geometry { Length }
import ./inputs { BadFile, block_size }
import ./output { Finished, Output }
import ./packed
import ./packer { Packer }
import ./plan { Plan }
import ./query
import ./source { Source }
import ./surveys { Track }
import ./units { Unit }

// Lists the old wells that come near a planned drilling path.
// With near --feet, the report and --within are in feet, but not the files.
type Command =
  | pack(wells: cli.File, PackOptions)  // pack the surveys in a CSV file into a small file
  | near(packed: cli.File, plan: cli.File, NearOptions)  // list the wells near a planned path

data PackOptions {
  out: cli.File,      // the packed file to write
  angles: cli.File?,  // a CSV file with the wells' depths, inclinations and azimuths
}

data NearOptions {
  within: Text,       // list a well if its clearance is this many metres or less
  feet: Bool,         // use feet for the report and --within, but not for the files
  angles: cli.File?,  // a CSV file with the plan's depths, inclinations and azimuths
}

fn NearOptions.unit(self) -> Unit {
  if @feet { :feet } else { :metres }
}

// `--within` is read once its unit is known, since `--feet` may come after it.
fn NearOptions.limit(self) -> Length {
  if @unit().parse(@within) is some(millimetres) and millimetres >= 0 { return millimetres }
  most: LogLine = if @feet { "3280839895.01" } else { "1000000000" }
  fail cli.invalid("oldbores", "--within must be a number from 0 to {most}")
}

Command is cli.Cli
NearOptions is cli.Cli { within as "--within LENGTH", angles as "--angles FILE" }
PackOptions is cli.Cli { out as "-o --out FILE", angles as "--angles FILE" }

const plan_block_size = 32 * 1024

// A smaller file is read before other cores could start.
const min_size_for_cores = 2 * block_size

// Wells that have angles are handed to a core this many at a time.
const courses_per_job = 128

// The file is written this much at a time.
const write_size = 256 * 1024

// Without a writer, the whole file stays in the packer.
type Packing { packer: Packer, writer: Writer? }

fn Packing.save_some(edit self) {
  if edit @writer is some(writer) {
    @packer.file.save_pieces(write_size, bytes => writer.add(bytes))
  }
}

fn Packing.add_text(edit self, text: [u8]) {
  @packer.add_text(text)
  @save_some()
}

fn read_surveys(input: io.File, take writer: Writer?) -> Packing {
  inputs.read_unchanged(input, stat => {
    var packing = Packing { packer: Packer(), writer: writer.take() }
    if stat.kind is :file and stat.size >= min_size_for_cores {
      return read_on_cores(input, stat.size, packing)
    }

    blocks.read_each(input, block_size, text => packing.add_text(text))
    packing
  })
}

// Every core needs the header, so the blocks up to that one are read here first.
fn read_on_cores(input: io.File, size: Int, take packing: Packing) -> Packing {
  var start = 0
  while start < size and packing.packer.reader.header() is none {
    packing.add_text(blocks.read_at(input, start, block_size).text())
    start += block_size
  }

  header = copy packing.packer.reader.needed_header()
  cores.fold(
    List.filled_by(max(0, size - start).ceil_div(block_size), n => start + n * block_size),
    :in_order,
    packing,
    at => packer.pack_block(blocks.read_at(input, at, block_size).text(), header),
    (edit so_far, take block) => {
      so_far.packer.add_block(block)
      so_far.save_some()
    },
  )
}

fn read_field(input: io.File, angles_file: cli.File?, take writer: Writer?) -> Packing {
  packing = read_surveys(input, writer)
  wells = inputs.read_angles(angles_file else return packing, packing.packer.reader)
  cores.fold(
    List.filled_by(wells.size.ceil_div(courses_per_job), n => n * courses_per_job),
    :in_order,
    packing,
    first => packer.pack_courses(wells[first..].first_items(courses_per_job)),
    (edit so_far, take courses) => {
      so_far.packer.add_courses(courses)
      so_far.save_some()
    },
  )
}

fn Packing.finish(take self) -> Finished {
  Packing { packer, writer } = take self
  (unsaved, summary) = packer.finish()
  Finished { writer, unsaved, summary }
}

fn pack(wells_file: cli.File, angles_file: cli.File?, output_file: cli.File) {
  output = Output(output_file, wells_file, angles_file)
  summary = inputs.with_csv(wells_file, input => {
    output.save((take writer) => read_field(input, angles_file, writer).finish())
  })

  output.print_summary(summary)
}

fn read_plan(file: cli.File, angles_file: cli.File?) -> Bore {
  wells = inputs.with_csv(file, input => {
    var reader = surveys.Reader()
    inputs.read_unchanged(input, _ => {
      blocks.read_each(input, plan_block_size, text => reader.add_text(text))
    })

    if angles_file is some(named) {
      for well in inputs.read_angles(named, reader) {
        track = Track { radius: well.course.radius(), stations: well.course.stations() }
        reader.replace_start(well.name, track)
      }
    }

    reader.wells()
  })

  if wells.surveyed.size != 1 or not wells.unsurveyed.is_empty() {
    fail BadFile { name: file.text(), reason: "a plan must be one well, with two stations or more" }
  }

  wells.surveyed[0].bore
}

fn answer(take file: io.File, plan: Plan, within: Length, unit: Unit) -> (List<u8>, List<u8>) {
  before = file.stat()
  if before.kind is not :file {
    return query.answer(:loaded(file.read_all()), plan, within, unit)
  }

  stored = Source.on_disk(file, Size(before.size))
  sections = query.answer(stored, plan, within, unit)

  // The search and the checksum read the file separately, so they have to see the same one.
  if stored is :on_disk(searched, _) { source.fail_if_changed(searched, before) }
  sections
}

// The whole report is made before any of it is printed, so a failure can't leave a shorter one.
fn near(
  packed_file: cli.File,
  plan_file: cli.File,
  angles_file: cli.File?,
  within: Length,
  unit: Unit,
) {
  plan = Plan(read_plan(plan_file, angles_file))
  (nearby, unsurveyed) = answer(io.open(packed_file.path()), plan, within, unit) catch e {
    reason: Text = match e {
      packed.Unrecognized(_) => "it isn't a packed file that this version can read"
      Damaged(_) => "it's damaged, so pack the surveys again"
      io.Error(error) => fail error
    }

    fail BadFile { name: packed_file.text(), reason }
  }

  io.write_stdout(nearby)
  io.write_stdout(unsurveyed)
}

fn run(command: Command) {
  match command {
    :pack(wells, options) => pack(wells, options.angles, options.out)
    :near(packed_file, plan_file, options) =>
      near(packed_file, plan_file, options.angles, options.limit(), options.unit())
  }
}

fn main() -> u8 {
  command = cli.read<Command>("oldbores") catch e { return cli.report(e) }
  run(command) catch e {
    message = match e {
      cli.Error(wrong) => return cli.report(wrong)
      BadFile(file) => "{file.name}: {file.reason}"
      io.Error(error) => "{error.unquoted()}"
    }

    return io.report(1, "oldbores: {system.unquoted_line(message)}")
  }

  0
}
