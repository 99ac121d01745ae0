// The command line, and all that reads or writes a file.

import cli
import io
import system
import ./bores { Wells }
import ./packed
import ./surveys

// Lists the old wells that come near a planned drilling path.
type Command =
  | pack(wells: cli.File, PackOptions)  // pack the surveys in a CSV file into a small file

data PackOptions {
  out: cli.File,  // the packed file to write
}

Command is cli.Cli
PackOptions is cli.Cli { out as "-o --out FILE" }

// What's wrong with one of the files that the user named.
data BadFile { name: Text, reason: Text }

fn read_wells(file: cli.File) -> Wells {
  var reader = surveys.Reader.new()
  {
    io.reader(file.path()).each_line(line => reader.add_line(line))
    reader.finish()
  } catch surveys.BadRow(row) {
    fail BadFile { name: file.text(), reason: "{row}" }
  }
}

fn pack(input: cli.File, output: cli.File) {
  if io.is_same_file(input.path(), output.path()) {
    fail BadFile { name: output.text(), reason: "the packed file would replace the surveys" }
  }

  wells = read_wells(input)
  file = packed.encode(wells)
  io.save(output.path(), file)
  io.write_stdout(
    "Packed {wells.surveyed.size} surveyed and {wells.unsurveyed.size} unsurveyed wells "
      + "into {file.size} bytes.\n"
  )
}

fn run(command: Command) {
  match command {
    :pack(wells, options) => pack(wells, options.out)
  }
}

fn main() -> u8 {
  command = cli.read<Command>("oldbores") catch e { return cli.report(e) }
  run(command) catch e {
    message = match e {
      BadFile(file) => "{file.name}: {file.reason}"
      io.Error(error) => "{error.unquoted()}"
    }

    return io.report(1, "oldbores: {system.unquoted_line(message)}")
  }

  0
}
