// The `near` command. It reads the plan, searches the packed file and prints the report.

import cli
import io
import ./blocks
import ./bores { Bore }
import ./fields { Damaged }
import ./geometry { Length }
import ./inputs { BadFile }
import ./packed
import ./plan { Plan }
import ./query
import ./source { Source }
import ./surveys { Track }
import ./units { Unit }

const plan_block_size = 32 * 1024

// The whole report is made before any of it is printed, so a failure can't leave a shorter one.
pub fn run(
  packed_file: cli.File,
  plan_file: cli.File,
  angles_file: cli.File?,
  within: Length,
  unit: Unit,
) {
  plan = Plan(read_plan(plan_file, angles_file))
  (nearby, unsurveyed) = answer(io.open(packed_file.path()), plan, within, unit) catch e {
    reason: Text = match e {
      packed.Unrecognized(_) => "it isn't a packed file that this version can read"
      Damaged(_) => "it's damaged, so pack the surveys again"
      io.Error(error) => fail error
    }

    fail BadFile { name: packed_file.text(), reason }
  }

  io.write_stdout(nearby)
  io.write_stdout(unsurveyed)
}

fn read_plan(file: cli.File, angles_file: cli.File?) -> Bore {
  wells = inputs.with_csv(file, input => {
    var reader = surveys.Reader()
    inputs.read_unchanged(input, _ => {
      blocks.read_each(input, plan_block_size, text => reader.add_text(text))
    })

    if angles_file is some(named) {
      for well in inputs.read_angles(named, reader) {
        track = Track { radius: well.course.radius(), stations: well.course.stations() }
        reader.replace_start(well.name, track)
      }
    }

    reader.wells()
  })

  if wells.surveyed.size != 1 or not wells.unsurveyed.is_empty() {
    fail BadFile { name: file.text(), reason: "a plan must be one well, with two stations or more" }
  }

  wells.surveyed[0].bore
}

fn answer(take file: io.File, plan: Plan, within: Length, unit: Unit) -> (List<u8>, List<u8>) {
  before = file.stat()
  if before.kind is not :file {
    return query.answer(:loaded(file.read_all()), plan, within, unit)
  }

  stored = Source.on_disk(file, Size(before.size))
  sections = query.answer(stored, plan, within, unit)

  // The search and the checksum read the file separately, so they have to see the same one.
  if stored is :on_disk(searched, _) { source.fail_if_changed(searched, before) }
  sections
}
