// The command line, and the exit code and message for each failure.

import cli
import io
import system
import ./geometry { Length }
import ./inputs { BadFile }
import ./near
import ./pack
import ./units { Unit }

// Lists the old wells that come near a planned drilling path.
// With near --feet, the report and --within are in feet, but not the files.
type Command =
  | pack(wells: cli.File, PackOptions)  // pack the surveys in a CSV file into a small file
  | near(packed: cli.File, plan: cli.File, NearOptions)  // list the wells near a planned path

data PackOptions {
  out: cli.File,      // the packed file to write
  angles: cli.File?,  // a CSV file with the wells' depths, inclinations and azimuths
}

data NearOptions {
  within: Text,       // list a well if its clearance is this many metres or less
  feet: Bool,         // use feet for the report and --within, but not for the files
  angles: cli.File?,  // a CSV file with the plan's depths, inclinations and azimuths
}

fn NearOptions.unit(self) -> Unit {
  if @feet { :feet } else { :metres }
}

// `--within` is read once its unit is known, since `--feet` may come after it.
fn NearOptions.limit(self) -> Length {
  unit = @unit()
  if unit.parse(@within) is some(millimetres) and millimetres >= 0 { return millimetres }
  fail cli.invalid("oldbores", "--within must be a number from 0 to {unit.greatest()}")
}

Command is cli.Cli
NearOptions is cli.Cli { within as "--within LENGTH", angles as "--angles FILE" }
PackOptions is cli.Cli { out as "-o --out FILE", angles as "--angles FILE" }

fn run(command: Command) {
  match command {
    :pack(wells, options) => pack.run(wells, options.angles, options.out)
    :near(packed_file, plan_file, options) =>
      near.run(packed_file, plan_file, options.angles, options.limit(), options.unit())
  }
}

pub fn main() -> u8 {
  command = cli.read<Command>("oldbores") catch e { return cli.report(e) }
  run(command) catch e {
    message = match e {
      cli.Error(wrong) => return cli.report(wrong)
      BadFile(file) => "{file.name}: {file.reason}"
      io.Error(error) => "{error.unquoted()}"
    }

    return io.report(1, "oldbores: {system.unquoted_line(message)}")
  }

  0
}
