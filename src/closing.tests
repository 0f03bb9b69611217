import ./helpers { closed_plans, lengthy_terms, likely_terms, terms_of, varied_terms }
import ./outlook { Outlook }
import ./wald { Terms }

fn warnings_of(plan: Plan) -> Text { Outlook(plan).warnings(plan.terms).join(" ") }

// Tries every allowed number, and reads the warnings.
fn model_auto(wald: Plan) -> Plan {
  plans = closed_plans(wald)
  plans[plans.find_last_where(plan => not warnings_of(plan).contains("risk of accepting")) else 0]
}

fn expect_model_number(wald: Plan) {
  expect close_automatically(wald).closing == model_auto(wald).closing
}

test "auto takes the largest number with no warning about accepting, or else the smallest" {
  terms = terms_of(each(varied_terms))
  for max_sample in 1..=60 { expect_model_number(Plan(terms, max_sample)) }
}

test "auto takes the model's number for thousands of files" {
  expect_model_number(Plan(terms_of(each(lengthy_terms)), each(300, 1_000, 3_000)))
}

test "auto takes the model's number for any terms" (terms: Terms, size: u8) {
  expect_model_number(Plan(terms, 1 + size % 64))
}

test "auto takes the model's number for a likely plan" (seed: u64, size: u8) {
  expect_model_number(Plan(likely_terms(seed), 1 + 2 * Int(size)))
}

// A search found these. The estimate and the forecast are a rounding apart, with the warning's
// threshold between them, one each way.
test "auto goes by the warning, even where rounding decides it" {
  (terms, max_sample) =
    each(("7.29% 7.295635% 0.001% 99.467737%", 2), ("69% 69.347922% 1% 66.649653%", 3))
  wald = Plan(terms_of(terms), max_sample)
  expect_model_number(wald)
  expect close_automatically(wald).closing == 1
}

// Tries every number at every maximum.
fn model_maximum(terms: Terms, up_to: u8) -> Int? {
  for files in 1..=Int(up_to) {
    if warnings_of(model_auto(Plan(terms, files))).is_empty() { return files }
  }

  none
}

test "the smallest maximum is the first at which auto gives no warning" {
  terms = terms_of(each(varied_terms + ["1% 5% 5% 10%", "30% 95% 25% 30%", "5% 70% 30% 25%"]))
  expect smallest_maximum(terms, 210) == model_maximum(terms, 210)
}

test "the smallest maximum is the model's for any terms" (terms: Terms) {
  expect smallest_maximum(terms, 20) == model_maximum(terms, 20)
}

test "the smallest maximum is the model's for a likely plan" (seed: u64) {
  expect smallest_maximum(likely_terms(seed), 120) == model_maximum(likely_terms(seed), 120)
}

// Round percentages often meet a risk exactly.
test "the smallest maximum is the model's for round terms" {
  terms = terms_of(
    "{each(10, 20, 25)}% {each(50, 75, 80, 90)}% {each(1, 10, 20, 25)}% {each(1, 10, 20, 25)}%"
  )
  expect smallest_maximum(terms, 60) == model_maximum(terms, 60)
}

test "the search for the smallest maximum takes in its last one, and goes no further" {
  expect smallest_maximum(terms_of("2% 8% 5% 10%"), 161) == 161
  expect smallest_maximum(terms_of("2% 8% 5% 10%"), 160) is none
}
