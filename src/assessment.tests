import ./helpers { findings, model_boundary, terms_of, varied_terms }
import ./wald { Boundary }

// Returns the verdicts that any further results could give, by trying them all on the model. On
// the way, it checks what the reviewer is told of each unfinished review.
fn explore(plan: Plan, marks: Str) -> List<Boundary> {
  if model_boundary(plan.terms, marks.size, marks.count("x")) is some(verdict) { return [verdict] }
  if marks.size >= plan.max_sample() { return [] }

  verdicts = explore(plan, "{marks}.") + explore(plan, "{marks}x")
  told = Assessment(plan, findings(marks)).explanation().join(" ")
  expect told.contains("would accept") == verdicts.has(:accept)
  expect told.contains("can't be accepted or rejected") == verdicts.is_empty()
  verdicts
}

test "I'm told that no verdict can come exactly when no further results could give one" {
  _ = explore(Plan(terms_of(each(varied_terms)), each(1..=7)), "")
}
