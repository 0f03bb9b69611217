// Chooses a closing number, and a maximum sample to go with one, by their real risks.
//
// Stopping as soon as a verdict is certain changes no verdict. So one pass through Wald's table
// estimates the risks of every number and maximum, where a forecast for each would be too slow. But
// it rounds differently, so it only rules choices out. The forecast that the warnings use decides.
import ./forecast { Chances, forecast }
import ./outlook { Outlook, exceeds }
import ./percent { Percent }
import ./plan { MaxSample, Plan }
import ./wald { Terms }

// Takes the largest allowed number that keeps the risk of accepting, or else the smallest.
pub fn close_automatically(wald: Plan) -> Plan {
  claim result.closing is some(number) and result == wald.closed(number)
  claim result.closing == wald.closing_numbers(wald.max_sample()).least or keeps_accept_risk(result)

  var bad = Chances(wald.terms.unacceptable.fraction())
  for limits in wald.limits[1..] { bad.check_file(limits) }

  least = wald.closing_numbers(wald.max_sample()).least
  var number = largest_candidate(wald, wald.max_sample(), bad) else least
  loop {
    plan = wald.closed(number)
    if number == least or keeps_accept_risk(plan) { return plan }
    number -= 1
  }
}

fn keeps_accept_risk(plan: Plan) -> Bool {
  not exceeds(forecast(plan, plan.terms.unacceptable.fraction()).accepted, plan.terms.accept_risk)
}

// Returns the smallest maximum sample at which auto keeps both risks. A larger maximum can lose a
// risk that a smaller one kept, so this can't bisect.
pub fn smallest_maximum(terms: Terms, up_to: MaxSample) -> Int? {
  claim if result is some(files) { 1 <= files <= up_to and auto_gives_no_warning(terms, files) }

  wald = Plan(terms, up_to)
  var good = Chances(terms.acceptable.fraction()), bad = Chances(terms.unacceptable.fraction())
  for files in 1..=up_to {
    good.check_file(wald.limits[files])
    bad.check_file(wald.limits[files])

    // Any smaller number would reject still more good batches.
    number = largest_candidate(wald, files, bad) else continue
    if surely_exceeds(good.rejected_under(number), terms.reject_risk, files) { continue }
    if auto_gives_no_warning(terms, files) { return files }
  }

  none
}

fn auto_gives_no_warning(terms: Terms, max_sample: MaxSample) -> Bool {
  Outlook(close_automatically(Plan(terms, max_sample))).warnings(terms).is_empty()
}

// Returns the largest allowed number that may keep the risk of accepting, for a maximum of `files`.
// `bad` has the chances for an unacceptable batch after that many files.
fn largest_candidate(wald: Plan, files: Int, bad: Chances) -> Int? {
  allowed = wald.closing_numbers(files)
  risk = wald.terms.accept_risk
  ruled_out = bad.first_to_accept_too_many(chance => surely_exceeds(chance, risk, files))
    else return allowed.most
  if ruled_out > allowed.least { min(ruled_out - 1, allowed.most) } else { none }
}

// Each file moves an estimate, or a forecast, by under 2 epsilons of its size. This allows 16.
const rounding_per_file = 16.0 * F64.epsilon()

fn surely_exceeds(estimate: F64, risk: Percent, files: Int) -> Bool {
  exceeds(estimate * (1.0 - rounding_per_file * F64(files)), risk)
}
