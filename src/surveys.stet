// Reads wells from CSV that has a row for each station. It joins their pieces in the order of the
// file, and checks them against each other.

import ./batches { Batch, Content, Scanner }
import ./bores { Bore, Location, Station, Unsurveyed, Well, Wells }
import ./geometry { Length }
import ./rows { BadRow, Problem }

// What the rows so far say of one well.
type Draft = depthless(Location?) | started(radius: Length, stations: List<Station>)

pub unique type Reader { scanner: Scanner, line_count: Size = 0, drafts: Map<Text, Draft> }

pub fn Reader.new() -> Reader { Reader { scanner: Scanner(none), drafts: Map() } }

// The text has to be whole lines, though the file's last may have no ending.
pub fn Reader.add_text(edit self, text: [u8]) {
  batch = @scanner.scan(text)
  for piece in batch.pieces {
    add_piece(edit @drafts, batch.name_of(piece), piece.content, batch.stations) catch problem {
      fail BadRow { line: @line_count + piece.line, problem }
    }
  }

  if batch.bad_row is some(row) { fail BadRow { ..row, line: @line_count + row.line } }
  @line_count += batch.line_count
}

fn add_piece(edit drafts: Map<Text, Draft>, name: Str, content: Content, all: [Station]) {
  :surveyed(given_radius, first, end) = content else {
    if drafts.has(name) { fail Problem.depthless_row_is_not_alone }
    if content is :half_located(missing) { fail Problem.empty(missing) }
    if content is :depthless(location) { drafts[name] = :depthless(location) }
    return
  }

  edit draft = drafts.get(name) else {
    drafts[name] = :started(given_radius else fail Problem.empty(:radius), all[first..end].list())
    return
  }

  :started(radius, stations) = edit draft else fail Problem.depthless_row_is_not_alone
  if given_radius is some(repeated) and repeated != radius { fail Problem.radius_changed }
  if stations.last() is some(above) and all[first].depth <= above.depth { fail Problem.not_deeper }
  stations.extend(all[first..end])
}

// Returns the wells in the order of their first rows.
pub fn Reader.finish(take self) -> Wells {
  @scanner.end(@line_count)
  sort_out(take @drafts)
}

// One station doesn't say where a well goes, so such a well counts as unsurveyed.
fn sort_out(take drafts: Map<Text, Draft>) -> Wells {
  var wells = Wells { surveyed: [], unsurveyed: [] }
  for name, draft in take drafts {
    match take draft {
      :started(radius, stations) if stations.size >= 2 =>
        wells.surveyed.push(Well { name, bore: Bore { radius, stations } })
      :started(_, stations) => {
        location = Location { east: stations[0].point.east, north: stations[0].point.north }
        wells.unsurveyed.push(Unsurveyed { name, location })
      }
      :depthless(location) => wells.unsurveyed.push(Unsurveyed { name, location })
    }
  }

  wells
}
