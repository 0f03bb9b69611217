import ./helpers { closed_plans, findings, model_boundary, terms_of, varied_terms }
import ./wald { Terms }

// It accepts 0 errors from 36 files and 4 from 128, and rejects 3 errors up to 23 files.
fn usual_review(results: Str, max_sample: Int = 150) -> Review {
  review(Plan(terms_of("2% 8% 5% 10%"), max_sample), findings(results))
}

expect usual_review("") == Review { checked: 0, errors: 0, outcome: :unfinished(:can_accept(36)) }

expect usual_review("..x..")
  == Review { checked: 5, errors: 1, outcome: :unfinished(:can_accept(54)) }

expect usual_review(".".repeat(35)).outcome == :unfinished(:can_accept(1))

test "results after a verdict aren't counted" {
  expect usual_review(".".repeat(36) + "x".repeat(50))
    == Review { checked: 36, errors: 0, outcome: :accepted }
  expect usual_review("x.xx" + ".".repeat(200))
    == Review { checked: 4, errors: 3, outcome: :rejected }
}

test "the last file of the sample can still decide, and the next can't" {
  expect usual_review("", 36).outcome == :unfinished(:can_accept(36))
  expect usual_review("", 35).outcome == :unfinished(:can_only_reject)
  expect usual_review(".".repeat(36), 36).outcome == :accepted
  expect usual_review("xxx", 3).outcome == :rejected
  expect usual_review(".".repeat(36), 35)
    == Review { checked: 35, errors: 0, outcome: :inconclusive }
}

test "rejection is possible for as long as errors could reach its limit, even at the last file" {
  expect usual_review(".".repeat(17), 20).outcome == :unfinished(:can_only_reject)
  expect usual_review(".".repeat(18), 20).outcome == :unfinished(:cannot_decide)
  expect usual_review(".".repeat(17) + "xx", 20).outcome == :unfinished(:can_only_reject)

  // The limit rises from 3 to 4 at file 24, which is too soon for these errors.
  expect usual_review(".".repeat(21) + "xx", 24).outcome == :unfinished(:cannot_decide)
}

// Works from the likelihood ratio, with no table of limits. It's none until the review ends.
fn model_end(terms: Terms, max_sample: Int, results: [Finding]) -> Review? {
  for checked in 1..=results.size {
    errors = results[..checked].count(finding => finding == :error)
    boundary = model_boundary(terms, checked, errors)
    if boundary == :accept { return Review { checked, errors, outcome: :accepted } }
    if boundary == :reject { return Review { checked, errors, outcome: :rejected } }
    if checked == max_sample { return Review { checked, errors, outcome: :inconclusive } }
  }

  none
}

fn model_review(terms: Terms, max_sample: Int, results: [Finding]) -> Review {
  if model_end(terms, max_sample, results) is some(ended) { return ended }
  all_clean = model_end(terms, max_sample, results + List.filled(max_sample, Finding.clean))
    else panic("the sample runs out")
  all_errors = model_end(terms, max_sample, results + List.filled(max_sample, Finding.error))
    else panic("the sample runs out")
  ahead: Prospect = match (all_clean.outcome, all_errors.outcome) {
    (:accepted, _) => :can_accept(all_clean.checked - results.size)
    (_, :rejected) => :can_only_reject
    else => :cannot_decide
  }

  Review {
    checked: results.size,
    errors: results.count(finding => finding == :error),
    outcome: :unfinished(ahead),
  }
}

test "a review agrees with the model" (results: List<Finding>, size: u8) {
  max_sample = 1 + size % 64
  for text in varied_terms {
    terms = terms_of(text)
    expect review(Plan(terms, max_sample), results) == model_review(terms, max_sample, results)
  }
}

// Returns every verdict that could come of checking on from here to Wald's line or the maximum, by
// trying all further results on the model. The review has to end just when there's only one.
fn verdicts_from(plan: Plan, number: Int, marks: Str) -> List<Outcome> {
  errors = marks.count("x")
  var verdicts: List<Outcome> = match model_boundary(plan.terms, marks.size, errors) {
    some(:accept) => [:accepted]
    some(:reject) => [:rejected]
    none if marks.size >= plan.max_sample() => [
      if errors <= number { :accepted } else { :rejected },
    ]
    none => verdicts_from(plan, number, "{marks}.") + verdicts_from(plan, number, "{marks}x")
  }

  verdicts.dedup()
  outcome = review(plan, findings(marks)).outcome
  expect if verdicts is [certain] {
    outcome == certain
  } else {
    outcome is :unfinished(:can_accept(_))
  }

  verdicts
}

fn expect_verdicts_when_certain(wald: Plan) {
  for plan in closed_plans(wald) {
    _ = verdicts_from(plan, plan.closing else panic("it's closed"), "")
  }
}

test "a closing rule gives the verdict of checking on, at the first file where it's certain" {
  expect_verdicts_when_certain(Plan(terms_of(each(varied_terms)), each(1..=8)))
}

test "a closing rule's verdict comes as soon as it's certain, for any terms" (
  terms: Terms,
  size: u8,
) {
  expect_verdicts_when_certain(Plan(terms, 1 + size % 6))
}
