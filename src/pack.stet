// The `pack` command. It reads the surveys and their angles, on all cores if they're large, and
// passes what the packer makes of them to the output.

import cli
import cores
import io
import ./blocks
import ./inputs { block_size }
import ./output { Finished, Output, Sink }
import ./packer { Packer }

// A smaller file is read before other cores could start.
pub const min_size_for_cores = 2 * block_size

// Wells that have angles are handed to a core this many at a time.
const courses_per_job = 128

pub fn run(wells_file: cli.File, angles_file: cli.File?, output_file: cli.File) {
  output = Output(output_file, wells_file, angles_file)
  summary = inputs.with_csv(wells_file, input => {
    output.save((take sink) => {
      var packing = read_surveys(input, sink)
      if angles_file is some(named) { packing = add_angles(named, packing) }
      packing.finish()
    })
  })

  output.print_summary(summary)
}

type Packing { packer: Packer, sink: Sink }

fn Packing.save_some(edit self) { @sink.drain(edit @packer.file) }

fn Packing.add_text(edit self, text: [u8]) {
  @packer.add_text(text)
  @save_some()
}

fn Packing.finish(take self) -> Finished {
  Packing { packer, sink } = take self
  (unsaved, summary) = packer.finish()
  Finished { sink, unsaved, summary }
}

fn read_surveys(input: io.File, take sink: Sink) -> Packing {
  inputs.read_unchanged(input, stat => {
    var packing = Packing { packer: Packer(), sink: sink.take() }
    if stat.kind is :file and stat.size >= min_size_for_cores {
      return read_on_cores(input, stat.size, packing)
    }

    blocks.read_each(input, block_size, text => packing.add_text(text))
    packing
  })
}

// Every core needs the header, so the blocks up to that one are read here first.
fn read_on_cores(input: io.File, size: Int, take packing: Packing) -> Packing {
  var start = 0
  while start < size and packing.packer.reader.header() is none {
    packing.add_text(blocks.read_at(input, start, block_size).text())
    start += block_size
  }

  header = copy packing.packer.reader.needed_header()
  cores.fold(
    List.filled_by(max(0, size - start).ceil_div(block_size), n => start + n * block_size),
    :in_order,
    packing,
    at => packer.pack_block(blocks.read_at(input, at, block_size).text(), header),
    (edit so_far, take block) => {
      so_far.packer.add_block(block)
      so_far.save_some()
    },
  )
}

fn add_angles(file: cli.File, take packing: Packing) -> Packing {
  wells = inputs.read_angles(file, packing.packer.reader)
  cores.fold(
    List.filled_by(wells.size.ceil_div(courses_per_job), n => n * courses_per_job),
    :in_order,
    packing,
    first => packer.pack_courses(wells[first..].first_items(courses_per_job)),
    (edit so_far, take courses) => {
      so_far.packer.add_courses(courses)
      so_far.save_some()
    },
  )
}
