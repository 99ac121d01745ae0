// Turns blocks of CSV into a packed file. Most wells lie whole inside a block, and are packed by
// the core that reads it. The rest are joined up as the blocks are added in order.

import ./angles { AngledWell }
import ./batches { Batch, Piece }
import ./bores { Station }
import ./builder { Builder, Runs }
import ./lines { LineReader }
import ./run_writer { RunWriter }
import ./runs { max_segments }
import ./summary { PartlySurveyed, Summary }
import ./survey_rows { Header }
import ./surveys { Reader, Track }

// Fewer stations than this are kept until the file ends, in case their well has more.
const min_stations = 32

// `runs` has the pieces that are marked in `is_packed`, and the batch has only their two ends.
pub type PackedBlock { batch: Batch, is_packed: List<Bool>, runs: Runs }

pub fn pack_block(text: [u8], header: Header) -> PackedBlock {
  var lines = LineReader<Header>(header)
  pack_batch(batches.scan(edit lines, text))
}

fn pack_batch(take batch: Batch) -> PackedBlock {
  var all = Runs(), writer = RunWriter(), kept = List<Station>()
  var is_packed = List.filled(batch.pieces.size, false)
  for n in 0..batch.pieces.size {
    :surveyed(radius, first, end) = batch.pieces[n].content else continue
    stations = batch.stations[first..end]
    start = kept.size

    // The first and last pieces are likely to be parts of wells.
    if radius is some(known) and stations.size >= min_stations and 0 < n < batch.pieces.size - 1 {
      all.add(edit writer, batch.name_of(batch.pieces[n]), known, stations)
      kept.extend([stations[0], stations[stations.size - 1]])
      is_packed[n] = true
    } else {
      kept.extend(stations)
    }

    batch.pieces[n].content = :surveyed(radius, start, kept.size)
  }

  batch.stations = kept
  PackedBlock { batch, is_packed, runs: all }
}

// Each well's track has what `runs` doesn't, as if its stations had been rows of the usual file.
pub type PackedCourses { tracks: List<(Text, Track)>, runs: Runs }

pub fn pack_courses(wells: [AngledWell]) -> PackedCourses {
  var all = Runs(), writer = RunWriter(), tracks = List<(Text, Track)>()
  for well in wells {
    var track = Track { radius: well.course.radius() }
    well.course.each_station(station => {
      track.stations.push(station)
      if track.stations.size > max_segments {
        pack_track(edit track, well.name, edit all, edit writer)
      }
    })

    if track.stations.size >= min_stations {
      pack_track(edit track, well.name, edit all, edit writer)
    }

    tracks.push((well.name, track))
  }

  PackedCourses { tracks, runs: all }
}

fn pack_track(edit track: Track, name: Str, edit all: Runs, edit writer: RunWriter) {
  all.add(edit writer, name, track.radius, track.stations)
  track.go_on_from(track.stations[track.stations.size - 1])
}

pub unique type Packer { pub readonly reader: Reader, pub file: Builder, writer: Box<RunWriter> }

pub fn Packer.new() -> Packer {
  Packer { reader: Reader(), file: Builder(), writer: Box.of(RunWriter()) }
}

// The text has to be whole lines, though the file's last may have no ending.
pub fn Packer.add_text(edit self, text: [u8]) { @add_block(pack_batch(@reader.scan(text))) }

pub fn Packer.add_block(edit self, take block: PackedBlock) {
  @reader.add_batch(block.batch, (n, name, stations, edit track) => {
    if block.is_packed[n] {
      track.stations.push(stations[0])
      if track.stations.size >= 2 {
        block.runs.add(edit @writer, name, track.radius, track.stations)
      }

      track.go_on_from(stations[1])
      return
    }

    track.stations.extend(stations)
    may_go_on = n == block.batch.pieces.size - 1
    if track.stations.size >= if may_go_on { max_segments } else { min_stations } {
      pack_track(edit track, name, edit block.runs, edit @writer)
    }
  })

  @file.add(block.runs)
}

pub fn Packer.add_courses(edit self, take courses: PackedCourses) {
  @file.add(courses.runs)
  for (name, track) in take courses.tracks { @reader.replace_start(name, track) }
}

// Returns the part of the file that hasn't been saved.
pub fn Packer.finish(take self) -> (List<u8>, Summary) {
  Packer { reader, file: started, writer: scratch } = take self
  var file = started, writer = scratch, rest = Runs(), surveyed_count = 0
  var partly_surveyed = List<PartlySurveyed>()
  unsurveyed = reader.finish(well => {
    rest.add(edit writer, well.name, well.radius, well.stations)
    surveyed_count += 1
    if well.top > 0 {
      partly_surveyed.push(PartlySurveyed { name: well.name, top: well.top })
    }
  })

  partly_surveyed.sort_by(well => well.name[..])
  unsurveyed_count = unsurveyed.size
  file.add(rest)
  file.finish(surveyed_count, unsurveyed)
  summary = Summary { surveyed_count, unsurveyed_count, size: file.size(), partly_surveyed }
  (file.into_unsaved(), summary)
}
