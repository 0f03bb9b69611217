import ./helpers { closed_plans, findings, model_boundary, terms_of, varied_terms }
import ./report { report }

// Returns the verdicts that any further results could give, by trying them all on the model. On
// the way, it checks what the reviewer is told of each unfinished review.
fn explore(plan: Plan, marks: Str) -> List<Boundary> {
  if model_boundary(plan.terms, marks.size, marks.count("x")) is some(verdict) { return [verdict] }
  if marks.size >= plan.max_sample() { return [] }

  verdicts = explore(plan, "{marks}.") + explore(plan, "{marks}x")
  told = Assessment(plan, findings(marks)).explanation().join(" ")
  expect told.contains("would accept") == verdicts.has(:accept)
  expect told.contains("can't be accepted or rejected") == verdicts.is_empty()
  verdicts
}

test "I'm told that no verdict can come exactly when no further results could give one" {
  _ = explore(Plan(terms_of(each(varied_terms)), each(1..=7)), "")
}

fn expect_true_reasons(plan: Plan, marks: Str) {
  assessment = Assessment(plan, findings(marks))
  if assessment.review.outcome is :unfinished(_) {
    for mark in [".", "x"] { expect_true_reasons(plan, "{marks}{mark}") }
  } else {
    expect assessment.reason().ends_with(", under the closing rule.")
      == (model_boundary(plan.terms, marks.size, marks.count("x")) is none)
  }
}

test "a verdict is put down to the closing rule exactly when it's short of Wald's line" {
  for plan in closed_plans(Plan(terms_of(each(varied_terms)), each(1..=7))) {
    expect_true_reasons(plan, "")
  }
}

test "the report's plan ends with its closing rule" {
  (number, errors) = each((0, "0 errors"), (1, "1 error"), (1_200, "1,200 errors"))
  plan = Plan(terms_of("49.999999% 50% 5% 5%"), 2_400).closed(number)
  expect report(Assessment(plan, [])).contains("""
      Maximum sample:           2,400 files
      Closing rule:             accept with at most {errors}, otherwise reject

    What to expect
    """)
}
