// Reads wells from CSV that has a row for each station. It joins their pieces in the order of the
// file, and checks them against each other.

import ./batches { Batch, Content, Scanner }
import ./bores { Bore, Location, Station, Unsurveyed, Well, Wells }
import ./geometry { Length, Point }
import ./rows { BadRow, Header, Problem }

// A well's latest stations. If `has_more`, there were others above them.
pub data Track { radius: Length, stations: List<Station> = [], has_more: Bool = false }

// Forgets the stations so far, of which this is the last.
pub fn Track.go_on_from(edit self, last: Station) { (@stations, @has_more) = ([last], true) }

// What the rows so far say of one well. A track that's down to its last station is put to rest, so
// that most wells need no list.
type Draft = depthless(Location?) | started(Track) | resting(radius: Length, last: Station)

pub unique type Reader { scanner: Scanner, line_count: Size = 0, drafts: Map<Text, Draft> }

pub fn Reader.new() -> Reader { Reader { scanner: Scanner(none), drafts: Map() } }

pub fn Reader.header(self) -> read Header? { @scanner.header }

// The text has to be whole lines, though the file's last may have no ending.
pub fn Reader.scan(edit self, text: [u8]) -> Batch { @scanner.scan(text) }

// Checks each piece, and has `join` add its stations to its well's track. `join` is also given the
// piece's number and the well's name.
pub inline fn Reader.add_batch(edit self, batch: Batch, join: fn(Int, Str, [Station], edit Track)) {
  for n, piece in batch.pieces {
    name = batch.name_of(piece)
    add_piece(edit @drafts, name, piece.content, batch.stations, (stations, edit track) => {
      join(n, name, stations, edit track)
    }) catch problem {
      fail BadRow { line: @line_count + piece.line, problem }
    }
  }

  if batch.bad_row is some(row) { fail BadRow { ..row, line: @line_count + row.line } }
  @line_count += batch.line_count
}

inline fn add_piece(
  edit drafts: Map<Text, Draft>,
  name: Str,
  content: Content,
  all: [Station],
  join: fn([Station], edit Track),
) {
  :surveyed(radius, first, end) = content else {
    if drafts.has(name) { fail Problem.depthless_row_is_not_alone }
    if content is :half_located(missing) { fail Problem.empty(missing) }
    if content is :depthless(location) { drafts[name] = :depthless(location) }
    return
  }

  edit draft = drafts.get_or_insert_by(name, () => {
    :started(Track { radius: radius else fail Problem.empty(:radius) })
  })

  if draft is :resting(known, last) {
    draft = :started(Track { radius: known, stations: [last], has_more: true })
  }

  :started(track) = edit draft else fail Problem.depthless_row_is_not_alone
  if radius is some(repeated) and repeated != track.radius { fail Problem.radius_changed }
  if track.stations.last() is some(above) and all[first].depth <= above.depth {
    fail Problem.not_deeper
  }

  join(all[first..end], edit track)
  if track.has_more and track.stations is [last] { draft = :resting(track.radius, last) }
}

// Passes on the surveyed wells' latest stations and returns the others, each in the order of their
// first rows. One station doesn't say where a well goes, so such a well counts as unsurveyed.
pub fn Reader.finish(take self, add_surveyed: fn(Str, Length, [Station])) -> List<Unsurveyed> {
  if @header() is none { fail BadRow { line: 1, problem: :no_header } }
  var unsurveyed = List<Unsurveyed>()
  for name, draft in @drafts {
    match draft {
      :started(track) if track.has_more or track.stations.size >= 2 =>
        add_surveyed(name, track.radius, track.stations)
      :resting(radius, last) => add_surveyed(name, radius, [last])
      :started(track) => {
        Point { east, north, .. } = track.stations[0].point
        unsurveyed.push(Unsurveyed { name, location: Location { east, north } })
      }
      :depthless(location) => unsurveyed.push(Unsurveyed { name, location })
    }
  }

  unsurveyed
}

// The next two keep every station, as for a plan.
pub fn Reader.add_text(edit self, text: [u8]) {
  @add_batch(@scan(text), (_, _, stations, edit track) => track.stations.extend(stations))
}

pub fn Reader.wells(take self) -> Wells {
  var surveyed = List<Well>()
  unsurveyed = @finish((name, radius, stations) => {
    surveyed.push(Well { name, bore: Bore { radius, stations: stations.list() } })
  })

  Wells { surveyed, unsurveyed }
}
