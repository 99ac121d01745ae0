// Why the jobs together do what one search of the whole file would.

part of query

spec fn compare_all(jobs: [Job], leaf_count: Int) -> Bool {
  every n in 0..leaf_count {
    any job in jobs { job is :compare(first, end) and first <= n < end }
  }
}

spec fn check_all(jobs: [Job], byte_count: Int) -> Bool {
  every at in 0..byte_count {
    any job in jobs { job is :check(start, end) and start <= at < end }
  }
}

spec fn is_listed(job: Job, outcome: Outcome) -> Bool {
  if outcome is :listed(section) {
    any report.unsurveyed_section(_, _, _) returned made { made == section }
  } else {
    job is not :list_unsurveyed
  }
}

spec fn has_rows(job: Job, file: [u8]) -> Bool {
  job is not :list_unsurveyed
    or every name in packed.unsurveyed_names(file) { report.has_row(name) }
}

spec fn is_done(
  job: Job,
  outcome: Outcome,
  leaves: [Int],
  file: [u8],
  plan: Plan,
  within: Length,
) -> Bool {
  :compare(first, end) = job else return outcome is not :compared(_)
  outcome is :compared(runs)
    and first <= end <= leaves.size
    and search.are_found(runs, file, leaves[first..end], plan, within)
}

spec fn has_runs(found: [Found], outcomes: [Outcome]) -> Bool {
  (every outcome in outcomes {
    if outcome is :compared(runs) {
      every run in runs { found.has(run) }
    }
  })
    and every run in found {
      any outcome in outcomes { outcome is :compared(runs) and runs.has(run) }
    }
}

spec fn are_gathered(section: [u8], found: [Found], outcomes: [Outcome]) -> Bool {
  has_runs(found, outcomes)
    and if any outcome in outcomes { outcome is :listed(_) } {
      any outcome in outcomes { outcome is :listed(listed) and listed == section }
    } else {
      true
    }
}

proof fn jobs_find_all(
  jobs: [Job],
  outcomes: [Outcome],
  found: [Found],
  leaves: [Int],
  file: [u8],
  plan: Plan,
  within: Length,
) {
  require compare_all(jobs, leaves.size), outcomes.size == jobs.size, has_runs(found, outcomes)
  require every n, job in jobs { is_done(job, outcomes[n], leaves, file, plan, within) }

  claim search.are_found(found, file, leaves, plan, within)

  prove every n, job in jobs {
    if job is :compare(first, end) and outcomes[n] is :compared(_) {
      every k in first..end { search.has_found_run(found, file, leaves[k], plan, within) }
    }
  } by {
    if job is :compare(first, end) and outcomes[n] is :compared(runs) {
      prove every k in first..end {
        leaves[first..end][k - first] == leaves[k]
          and search.has_found_run(runs, file, leaves[k], plan, within)
      }
    }
  }
}

proof fn wells_are_flagged(
  wells: [Nearby],
  runs: [Found],
  leaves: [Int],
  file: [u8],
  plan: Plan,
  within: Length,
) {
  require packed.has_true_boxes(file), search.has_near_leaves(leaves, file, plan, within)
  require search.are_found(runs, file, leaves, plan, within)
  require every run in runs {
    any well in wells { well.name == run.name and well.approach <= run.approach }
  }

  require every well in wells {
    (any run in runs { run.name == well.name and run.approach == well.approach })
      and (any run in runs { run.name == well.name and run.radius == well.radius })
      and well.clearance == well.approach.micrometres / 1000 - well.radius - plan.bore.radius
  }

  require every i in 0..wells.size {
    every j in 0..i { wells[i].name != wells[j].name }
  }

  claim are_flagged(wells, file, plan, within)
}
