// Answers `near`. Checking the file takes longer than searching it, so the two are cut into jobs
// that share the cores, and nothing is returned until the whole file has passed.

part proofs/query

import cores
import ./approach { Approach }
import ./bores { WellSegment }
import ./checksum
import ./fields { Damaged }
import ./footprint { Footprint }
import ./geometry { Length }
import ./packed { Packed }
import ./plan { Plan }
import ./report
import ./search { Found, Nearby, is_flagged }
import ./source { Source }
import ./units { Unit }
import ./unsurveyed_listing { Listing }

// The jobs are short, so that the cores finish together.
const leaves_per_job = 64
const bytes_per_job = 512 * 1024

// Fewer jobs than this are over before other cores could start.
const min_jobs_for_cores = 8

type Job = list_unsurveyed | compare(first: Size, end: Size) | check(start: Size, end: Size)
type Outcome = listed(List<u8>) | compared(List<Found>) | checked(u32)

// Whether these are the wells that comparing each piece of the file with each piece of the plan
// flags, each once and at its closest approach.
pub spec fn are_flagged(wells: [Nearby], file: [u8], plan: Plan, within: Length) -> Bool {
  misses_none(wells, file, plan, within)
    and (every i in 0..wells.size {
      every j in 0..i { wells[i].name != wells[j].name }
    })
    and every well in wells {
      is_real(well, file, plan, within) and has_clearance(well, file, plan)
    }
}

spec fn misses_none(wells: [Nearby], file: [u8], plan: Plan, within: Length) -> Bool {
  every part: WellSegment {
    every found: Approach {
      if packed.has_segment(file, part) and is_flagged(plan, within, part, found) {
        any well in wells { well.name.bytes == part.name and well.approach <= found }
      }
    }
  }
}

spec fn is_real(well: Nearby, file: [u8], plan: Plan, within: Length) -> Bool {
  any part: WellSegment {
    part.name == well.name.bytes
      and packed.has_segment(file, part)
      and is_flagged(plan, within, part, well.approach)
  }
}

spec fn has_clearance(well: Nearby, file: [u8], plan: Plan) -> Bool {
  well.clearance == well.approach.micrometres / 1000 - well.radius - plan.bore.radius
    and any part: WellSegment {
      part.name == well.name.bytes and part.radius == well.radius and packed.has_segment(file, part)
    }
}

// Returns the report's two sections.
pub fn answer(source: Source, plan: Plan, within: Length, unit: Unit) -> (List<u8>, List<u8>) {
  // A write between two reads would leave the next two claims saying nothing.
  claim never uses files except [files.read]

  // Packing never hides a well, if the file's boxes are true, as Builder.finish proves them to be.
  claim every file: List<u8> {
    if succeeds and source.holds(file) and packed.is_current(file) and packed.has_true_boxes(file) {
      any report.nearby_section(wells, _, _, _) returned section {
        section == result.0 and are_flagged(wells, file, plan, within)
      }
    }
  }

  // Each unsurveyed well in the file gets a row.
  claim every file: List<u8> {
    if succeeds and source.holds(file) and packed.is_current(file) {
      every name in packed.unsurveyed_names(file) { report.has_row(name) }
    }
  }

  claim if succeeds {
    any report.unsurveyed_section(_, _, _) returned section { section == result.1 }
  }

  file = packed.open(source)
  leaves = search.leaves_near(file, plan, within)
  jobs = jobs_for(leaves.size, file.body.size)
  outcomes = run_all(jobs, file, leaves, plan, within, unit)
  spec all = outcomes
  prove jobs[0] is :list_unsurveyed and all[0] is :listed(_)
  prove every bytes: List<u8> {
    if source.holds(bytes) and packed.is_current(bytes) { has_rows(jobs[0], bytes) }
  }

  (unsurveyed, found, sum) = gather(outcomes)
  if sum != file.checksum { fail Damaged {} }

  nearby = search.nearby_wells(found, plan.bore.radius)
  prove every bytes: List<u8> {
    if source.holds(bytes) and packed.is_current(bytes) and packed.has_true_boxes(bytes) {
      are_flagged(nearby, bytes, plan, within)
    }
  } by {
    jobs_find_all(jobs, all, found, leaves, bytes, plan, within)
    wells_are_flagged(nearby, found, leaves, bytes, plan, within)
  }

  (report.nearby_section(nearby, file.surveyed_count, within, unit), unsurveyed)
}

// The longest job goes first.
fn jobs_for(leaf_count: Size, byte_count: Size) -> List<Job> {
  claim result.size > 0 and every n, job in result { (job is :list_unsurveyed) == (n == 0) }
  claim compare_all(result, leaf_count)
  claim check_all(result, byte_count)

  var jobs: List<Job> = [:list_unsurveyed]
  for first in 0..leaf_count by leaves_per_job {
    jobs.push(:compare(first, min(first + leaves_per_job, leaf_count)))
  }

  for start in 0..byte_count by bytes_per_job {
    jobs.push(:check(start, min(start + bytes_per_job, byte_count)))
  }

  jobs
}

fn run_all(
  jobs: [Job],
  file: Packed,
  leaves: [Int],
  plan: Plan,
  within: Length,
  unit: Unit,
) -> List<Outcome> {
  claim if succeeds {
    result.size == jobs.size and every n, job in jobs { is_listed(job, result[n]) }
  }

  claim every bytes: List<u8> {
    if succeeds and file.holds(bytes) and packed.is_current(bytes) {
      every n, job in jobs {
        is_done(job, result[n], leaves, bytes, plan, within) and has_rows(job, bytes)
      }
    }
  }

  if jobs.size < min_jobs_for_cores {
    jobs.map(job => run(job, file, leaves, plan, within, unit))
  } else {
    cores.map(jobs, job => run(job, file, leaves, plan, within, unit))
  }
}

fn run(job: Job, file: Packed, leaves: [Int], plan: Plan, within: Length, unit: Unit) -> Outcome {
  claim if succeeds { is_listed(job, result) }
  claim every bytes: List<u8> {
    if succeeds and file.holds(bytes) and packed.is_current(bytes) {
      is_done(job, result, leaves, bytes, plan, within) and has_rows(job, bytes)
    }
  }

  match job {
    :list_unsurveyed => {
      wells = file.unsurveyed_wells()
      listing = Listing(wells, Footprint(plan.bore.stations))
      :listed(report.unsurveyed_section(wells, listing, unit))
    }
    :compare(first, end) =>
      :compared(search.closest_approaches(file, leaves[first..end], plan, within))
    :check(start, end) => :checked(checksum.share(file.body, start, end))
  }
}

// Returns the section on unsurveyed wells, the runs that were found, and the file's checksum.
fn gather(take outcomes: List<Outcome>) -> (List<u8>, List<Found>, u32) {
  claim are_gathered(result.0, result.1, outcomes)

  var unsurveyed = List<u8>(), found = List<Found>(), sum: u32 = 0
  for outcome in take outcomes {
    match take outcome {
      :listed(section) => unsurveyed = section
      :compared(wells) => found.append(wells)
      :checked(share) => sum ^= share
    }
  }

  (unsurveyed, found, sum)
}
