// Walks a batch's results between a plan's limits.
import ./plan { Plan }

pub type Finding = clean | error

pub type Outcome =
  | accepted
  | rejected
  | inconclusive                    // The sample ran out between the boundaries.
  | unfinished(clean_needed: Int?)  // It's none if the batch can no longer be accepted.

// Only the first `checked` results count, and `errors` of those are errors.
pub data Review { checked: Int, errors: Int, outcome: Outcome }

spec fn errors_in(results: [Finding], files: Int) -> Int {
  results[..files].count(finding => finding == :error)
}

spec fn is_between(plan: Plan, files: Int, errors: Int) -> Bool {
  plan.limits[files].accept < errors < plan.limits[files].reject
}

pub fn review(plan: Plan, results: [Finding]) -> Review {
  claim never panics
  claim 0 <= result.checked <= min(results.size, plan.max_sample())
  claim result.errors == errors_in(results, result.checked)

  // No boundary was reached any earlier.
  claim every files in 0..result.checked { is_between(plan, files, errors_in(results, files)) }
  claim (result.outcome is :accepted) == (result.errors <= plan.limits[result.checked].accept)
  claim (result.outcome is :rejected) == (result.errors >= plan.limits[result.checked].reject)
  claim if result.outcome is :inconclusive { result.checked == plan.max_sample() }
  claim if result.outcome is :unfinished(clean_needed) {
    result.checked == results.size < plan.max_sample()
      and clean_needed == clean_files_needed(plan, result.checked, result.errors)
  }

  var checked = 0, errors = 0
  loop {
    invariant 0 <= errors <= checked <= min(results.size, plan.max_sample())
    invariant errors == errors_in(results, checked)
    invariant every files in 0..checked { is_between(plan, files, errors_in(results, files)) }

    limits = plan.limits[checked]
    if errors <= limits.accept { return Review { checked, errors, outcome: :accepted } }
    if errors >= limits.reject { return Review { checked, errors, outcome: :rejected } }
    if checked == plan.max_sample() { return Review { checked, errors, outcome: :inconclusive } }
    if checked == results.size {
      clean_needed = clean_files_needed(plan, checked, errors)
      return Review { checked, errors, outcome: :unfinished(clean_needed) }
    }

    if results[checked] == :error { errors += 1 }
    checked += 1
  }
}

fn clean_files_needed(plan: Plan, checked: Int, errors: Int) -> Int? {
  require 0 <= checked < plan.limits.size
  claim if result is some(needed) {
    0 <= needed < plan.limits.size - checked
      and errors <= plan.limits[checked + needed].accept
      and every files in checked..checked + needed { plan.limits[files].accept < errors }
  }

  claim if result is none {
    every files in checked..plan.limits.size { plan.limits[files].accept < errors }
  }

  for files in checked..plan.limits.size {
    if errors <= plan.limits[files].accept { return files - checked }
  }

  none
}
