// Walks a batch's results between a plan's limits.
import ./plan { Plan, rounds_safely }

pub type Finding = clean | error

pub type Outcome =
  | accepted
  | rejected
  | inconclusive  // The sample ran out between the boundaries.
  | unfinished(Prospect)

// What further results could still do, within the maximum sample.
pub type Prospect = can_accept(clean_needed: Int) | can_only_reject | cannot_decide

// Only the first `checked` results count, and `errors` of those are errors.
pub data Review { checked: Int, errors: Int, outcome: Outcome }

pub spec fn errors_in(results: [Finding], files: Int) -> Int {
  results[..files].count(finding => finding == :error)
}

pub spec fn is_between(plan: Plan, files: Int, errors: Int) -> Bool {
  plan.limits[files].accept < errors < plan.limits[files].reject
}

pub fn review(plan: Plan, results: [Finding]) -> Review {
  claim never panics
  claim 0 <= result.checked <= min(results.size, plan.max_sample())
  claim result.errors == errors_in(results, result.checked)

  // No boundary was reached any earlier.
  claim every files in 0..result.checked { is_between(plan, files, errors_in(results, files)) }
  claim (result.outcome is :accepted) == (result.errors <= plan.limits[result.checked].accept)
  claim (result.outcome is :rejected) == (result.errors >= plan.limits[result.checked].reject)
  claim if result.outcome is :inconclusive { result.checked == plan.max_sample() }
  claim if result.outcome is :unfinished(ahead) {
    result.checked == results.size < plan.max_sample()
      and ahead == prospect(plan, result.checked, result.errors)
  }

  var checked = 0, errors = 0
  loop {
    limits = plan.limits[checked]
    if errors <= limits.accept { return Review { checked, errors, outcome: :accepted } }
    if errors >= limits.reject { return Review { checked, errors, outcome: :rejected } }
    if checked == plan.max_sample() { return Review { checked, errors, outcome: :inconclusive } }
    if checked == results.size {
      return Review { checked, errors, outcome: :unfinished(prospect(plan, checked, errors)) }
    }

    if results[checked] == :error { errors += 1 }
    checked += 1
  }
}

fn prospect(plan: Plan, checked: Int, errors: Int) -> Prospect {
  if clean_files_needed(plan, checked, errors) is some(needed) { return :can_accept(needed) }

  // A run of errors keeps pace with the reject limit, so the last file is its best chance.
  last = plan.max_sample()
  most_errors = errors + (last - checked)
  if most_errors >= plan.limits[last].reject { :can_only_reject } else { :cannot_decide }
}

fn clean_files_needed(plan: Plan, checked: Int, errors: Int) -> Int? {
  require 0 <= checked < plan.limits.size
  claim if result is some(needed) {
    0 <= needed < plan.limits.size - checked
      and errors <= plan.limits[checked + needed].accept
      and every files in checked..checked + needed { plan.limits[files].accept < errors }
  }

  claim if result is none {
    every files in checked..plan.limits.size { plan.limits[files].accept < errors }
  }

  for files in checked..plan.limits.size {
    if errors <= plan.limits[files].accept { return files - checked }
  }

  none
}

// The first rule again, by the terms that the reviewer gave and with no table in between.
pub proof fn the_verdict_is_walds(plan: Plan, results: [Finding], ended: Review) {
  require plan.closing is none
  require ended == review(plan, results), rounds_safely(plan.terms, plan.max_sample())
  claim (ended.outcome is :accepted) == plan.terms.accepts(ended.checked, ended.errors)
  claim (ended.outcome is :rejected) == plan.terms.rejects(ended.checked, ended.errors)
  claim every files in 0..ended.checked {
    not plan.terms.accepts(files, errors_in(results, files))
      and not plan.terms.rejects(files, errors_in(results, files))
  }
}

// The rules below are about what a reviewer is promised, and compare one review with another.

pub proof fn later_results_change_nothing(plan: Plan, results: [Finding], so_far: Size) {
  require so_far <= results.size
  claim if review(plan, results[..so_far]).outcome is not :unfinished(_) {
    review(plan, results) == review(plan, results[..so_far])
  }
}

// Whatever the later results are, the batch isn't accepted any sooner than the reviewer was told.
// If they were told that it can't be accepted, it never is.
pub proof fn no_fewer_files_will_do(plan: Plan, results: [Finding], so_far: Size) {
  require so_far <= results.size
  claim if review(plan, results[..so_far]).outcome is :unfinished(ahead)
      and review(plan, results).outcome is :accepted {
    ahead is :can_accept(needed) and review(plan, results).checked >= so_far + needed
  }
}

pub proof fn the_clean_files_will_do(plan: Plan, results: [Finding], so_far: Size, needed: Size) {
  require so_far + needed == results.size
  require every at in so_far..results.size { results[at] == :clean }
  claim if review(plan, results[..so_far]).outcome == :unfinished(:can_accept(needed)) {
    review(plan, results).outcome is :accepted
  }
}

// If the reviewer was told that no verdict can come, none does, whatever the later results are.
pub proof fn no_verdict_comes(plan: Plan, results: [Finding], so_far: Size) {
  require so_far <= results.size
  claim if review(plan, results[..so_far]).outcome == :unfinished(:cannot_decide) {
    review(plan, results).outcome is not :accepted | :rejected
  }
}

// If they were only told that it can't be accepted, errors in the rest of the sample reject it.
pub proof fn errors_will_reject(plan: Plan, results: [Finding], so_far: Size) {
  require so_far <= results.size, results.size == plan.max_sample()
  require every at in so_far..results.size { results[at] == :error }
  claim if review(plan, results[..so_far]).outcome == :unfinished(:can_only_reject) {
    review(plan, results).outcome is :rejected
  }
}

// `worse` has every error that `better` has, and may have more.
pub proof fn an_error_never_helps(plan: Plan, better: [Finding], worse: [Finding]) {
  require better.size == worse.size
  require every at in 0..better.size {
    if better[at] == :error { worse[at] == :error }
  }

  claim if review(plan, worse).outcome is :accepted { review(plan, better).outcome is :accepted }
  claim if review(plan, better).outcome is :rejected { review(plan, worse).outcome is :rejected }
}

pub proof fn a_verdict_takes_evidence(plan: Plan, results: [Finding]) {
  claim if review(plan, results).outcome is :rejected { results.has(:error) }
  claim if review(plan, results).outcome is :accepted { results.size > 0 }
}

// The rest are about closing rules.

// Until the verdict, clean files could still accept the batch.
pub proof fn a_closed_review_is_decided(plan: Plan, results: [Finding]) {
  require plan.closing is not none
  claim review(plan, results).outcome is :accepted | :rejected | :unfinished(:can_accept(_))
  claim if results.size >= plan.max_sample() {
    review(plan, results).outcome is :accepted | :rejected
  }
}

// And errors could still reject it. So a review never goes on once its verdict is certain.
pub proof fn no_file_is_wasted(plan: Plan, results: [Finding], so_far: Size) {
  require plan.closing is not none, so_far <= results.size, results.size == plan.max_sample()
  require every at in so_far..results.size { results[at] == :error }
  claim if review(plan, results[..so_far]).outcome is :unfinished(_) {
    review(plan, results).outcome is :rejected
  }
}

pub proof fn the_verdict_is_that_of_checking_on(wald: Plan, number: Int, results: [Finding]) {
  require wald.closing is none, wald.closing_numbers(wald.max_sample()).has(number)

  spec open = review(wald, results)
  spec closed = review(wald.closed(number), results)
  claim if open.outcome is :accepted | :rejected { closed.outcome == open.outcome }
  claim if open.outcome is :inconclusive {
    closed.outcome == if open.errors <= number { :accepted } else { :rejected }
  }

  claim closed.checked <= open.checked
}
