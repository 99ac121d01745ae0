// Answers `near`. Checking the file takes longer than searching it, so the two are cut into jobs
// that share the cores, and nothing is returned until the whole file has passed.

import cores
import ./checksum
import ./fields { Damaged }
import ./footprint { Footprint }
import ./geometry { Length }
import ./packed { Packed }
import ./plan { Plan }
import ./report
import ./search { Found }
import ./source { Source }
import ./unchecked { Listing }

// The jobs are short, so that the cores finish together.
const leaves_per_job = 64
const bytes_per_job = 512 * 1024

// Fewer jobs than this are over before other cores could start.
const min_jobs_for_cores = 8

type Job = list_unsurveyed | compare(first: Size, end: Size) | check(start: Size, end: Size)
type Outcome = listed(List<u8>) | compared(List<Found>) | checked(u32)

// Returns the report's two sections.
pub fn answer(source: Source, plan: Plan, within: Length) -> (List<u8>, List<u8>) {
  file = packed.open(source)
  leaves = search.leaves_near(file, plan, within)
  jobs = jobs_for(leaves.size, file.body.size)
  outcomes = if jobs.size < min_jobs_for_cores {
    jobs.map(job => run(job, file, leaves, plan, within))
  } else {
    cores.map(jobs, job => run(job, file, leaves, plan, within))
  }

  var unsurveyed = List<u8>(), found = List<Found>(), sum: u32 = 0
  for outcome in take outcomes {
    match take outcome {
      :listed(section) => unsurveyed = section
      :compared(wells) => found.append(wells)
      :checked(share) => sum ^= share
    }
  }

  if sum != file.checksum { fail Damaged {} }
  nearby = search.nearby_wells(found, plan.bore.radius)
  (report.nearby_section(nearby, file.surveyed_count, within), unsurveyed)
}

// The longest job goes first.
fn jobs_for(leaf_count: Size, byte_count: Size) -> List<Job> {
  var jobs: List<Job> = [:list_unsurveyed]
  for first in 0..leaf_count by leaves_per_job {
    jobs.push(:compare(first, min(first + leaves_per_job, leaf_count)))
  }

  for start in 0..byte_count by bytes_per_job {
    jobs.push(:check(start, min(start + bytes_per_job, byte_count)))
  }

  jobs
}

fn run(job: Job, file: Packed, leaves: [Int], plan: Plan, within: Length) -> Outcome {
  match job {
    :list_unsurveyed => {
      wells = file.unsurveyed_wells()
      :listed(report.unsurveyed_section(wells, Listing(wells, Footprint(plan.bore.stations))))
    }
    :compare(first, end) =>
      :compared(search.closest_approaches(file, leaves[first..end], plan, within))
    :check(start, end) => :checked(checksum.share(file.body, start, end))
  }
}
