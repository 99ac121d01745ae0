// Reads wells from CSV that has a row for each station. It joins their pieces in the order of the
// file, and checks them against each other.

import ./batches { Batch, Content, Piece }
import ./bores { Bore, Location, Station, Unsurveyed, Well, Wells }
import ./geometry { Length, Point }
import ./lines { LineReader }
import ./names
import ./problems { BadRow, Problem }
import ./survey_rows { Header }

// A well's latest stations. If `has_more`, there were others above them.
pub data Track { radius: Length, stations: List<Station> = [], has_more: Bool = false }

// Forgets the stations so far, of which this is the last.
pub fn Track.go_on_from(edit self, last: Station) { (@stations, @has_more) = ([last], true) }

// What the rows so far say of one well. A track that's down to its last station is put to rest, so
// that most wells need no list.
type Draft = depthless(Location?) | started(Track) | resting(radius: Length, last: Station)

// The name is as its first row spells it, and `top` is that row's depth, if it has one.
type Entry { name: Text, top: Length = 0, draft: Draft }

// The wells are kept by their names' keys, so names that are alike can't be two wells.
// `line_count` covers all the batches that have been added, wherever they were scanned.
pub unique type Reader {
  lines: LineReader<Header>,
  line_count: Size = 0,
  entries: Map<Text, Entry>,
}

pub fn Reader.new() -> Reader { Reader { lines: LineReader<Header>(none), entries: Map() } }

pub fn Reader.header(self) -> read Header? { @lines.header }

// The text has to be whole lines, though the file's last may have no ending.
pub fn Reader.scan(edit self, text: [u8]) -> Batch { batches.scan(edit @lines, text) }

// Checks each piece, and has `join` add its stations to its well's track. `join` is also given the
// piece's number and the well's name.
pub inline fn Reader.add_batch(edit self, batch: Batch, join: fn(Int, Str, [Station], edit Track)) {
  for n, piece in batch.pieces {
    name = batch.name_of(piece)
    add_piece(edit @entries, batch, piece, (stations, edit track) => {
      join(n, name, stations, edit track)
    }) catch problem {
      fail BadRow { line: @line_count + piece.line, problem }
    }
  }

  if batch.bad_row is some(row) { fail BadRow { ..row, line: @line_count + row.line } }
  @line_count += batch.line_count
}

inline fn add_piece(
  edit entries: Map<Text, Entry>,
  batch: Batch,
  piece: Piece,
  join: fn([Station], edit Track),
) {
  (name, count) = (batch.name_of(piece), entries.size)
  edit entry = entries.get_or_insert_by(batch.key_of(piece), () => Entry {
    name,
    draft: first_draft(piece.content),
  })

  if entry.name != name { fail Problem.alike_names(name, entry.name) }
  :surveyed(radius, first, end) = piece.content else {
    if entries.size == count { fail Problem.depthless_row_is_not_alone }
    return
  }

  edit draft = entry.draft
  if draft is :resting(known, last) {
    draft = :started(Track { radius: known, stations: [last], has_more: true })
  }

  :started(track) = edit draft else fail Problem.depthless_row_is_not_alone
  if radius is some(repeated) and repeated != track.radius { fail Problem.radius_changed }
  stations = batch.stations[first..end]
  if track.stations.is_empty() { entry.top = stations[0].depth }
  if track.stations.last() is some(above) and not stations[0].can_follow(above) {
    fail if stations[0].depth <= above.depth { Problem.not_deeper } else { Problem.too_far }
  }

  join(stations, edit track)
  if track.has_more and track.stations is [last] { draft = :resting(track.radius, last) }
}

fn first_draft(content: Content) -> Draft {
  match content {
    :surveyed(radius, _, _) => :started(Track { radius: radius else fail Problem.empty(:radius) })
    :half_located(missing) => fail Problem.empty(missing)
    :depthless(location) => :depthless(location)
  }
}

// Call these two once the whole file has been read.
pub fn Reader.needed_header(self) -> read Header { @lines.needed_header() }

pub fn Reader.fail_if_empty(self) { _ = @needed_header() }

// Returns the radius and the only station of a well that has angles.
pub fn Reader.start_of(self, name: Str) -> (Length, Station) {
  entry = @entries.get(names.key_of(name)) else fail Problem.no_start(name)
  if entry.name != name { fail Problem.alike_names(name, entry.name) }
  match entry.draft {
    :depthless(_) => fail Problem.depthless_start
    :started(track) if track.stations.size == 1 and not track.has_more =>
      (track.radius, track.stations[0])
    :started(_) | :resting(_, _) => fail Problem.several_starts
  }
}

// Puts the path that a well's angles give in place of its start.
pub fn Reader.replace_start(edit self, name: Str, take track: Track) {
  edit entry = @entries.get(names.key_of(name)) else panic("a well that has angles has a start")
  entry.draft = :started(track)
}

// `top` is the depth of the well's first station, which needn't be among its latest `stations`.
pub data Surveyed { name: Str, top: Length, radius: Length, stations: [Station] }

// Passes on each surveyed well and returns the others, each in the order of their first rows. One
// station doesn't say where a well goes, so such a well counts as unsurveyed.
pub fn Reader.finish(take self, add_surveyed: fn(Surveyed)) -> List<Unsurveyed> {
  @fail_if_empty()
  var unsurveyed = List<Unsurveyed>()
  for _, entry in @entries {
    Entry { name, top, draft } = entry
    match draft {
      :started(track) if track.has_more or track.stations.size >= 2 =>
        add_surveyed(Surveyed { name, top, radius: track.radius, stations: track.stations })
      :resting(radius, last) => add_surveyed(Surveyed { name, top, radius, stations: [last] })
      :started(track) => {
        Point { east, north, .. } = track.stations[0].point
        unsurveyed.push(Unsurveyed { name, location: Location { east, north } })
      }
      :depthless(location) => unsurveyed.push(Unsurveyed { name, location })
    }
  }

  unsurveyed
}

// The next two keep every station, as for a plan.
pub fn Reader.add_text(edit self, text: [u8]) {
  @add_batch(@scan(text), (_, _, stations, edit track) => track.stations.extend(stations))
}

pub fn Reader.wells(take self) -> Wells {
  var surveyed = List<Well>()
  unsurveyed = @finish(well => {
    bore = Bore { radius: well.radius, stations: well.stations.list() }
    surveyed.push(Well { name: well.name, bore })
  })

  Wells { surveyed, unsurveyed }
}
