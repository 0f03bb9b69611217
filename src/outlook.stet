// The forecasts that a reviewer most wants to see, and what to warn them of.
import ./forecast { Forecast, forecast }
import ./percent { Percent, whole }
import ./plan { Plan }
import ./wald { Terms }

pub data Outlook { acceptable: Forecast, borderline: Forecast, unacceptable: Forecast }

pub fn Outlook.new(plan: Plan) -> Outlook {
  Outlook {
    acceptable: forecast(plan, plan.terms.acceptable.fraction()),
    borderline: forecast(plan, borderline_rate(plan).fraction()),
    unacceptable: forecast(plan, plan.terms.unacceptable.fraction()),
  }
}

// At this rate the errors climb as fast as the lines do, and drift toward neither. It's rounded to
// a hundredth of the gap between the two given rates, or finer.
pub fn borderline_rate(plan: Plan) -> Percent {
  gap = plan.terms.unacceptable.parts - plan.terms.acceptable.parts
  var unit = 1
  while unit * 1000 <= gap { unit *= 10 }
  units = (plan.line(:accept).slope * F64(whole / unit)).round().to_int()
    else panic("the slope is between the two rates")
  Percent { parts: units * unit }
}

// Shows enough places to compare a chance with the smaller of the two risks.
pub fn chance_text(terms: Terms, chance: F64) -> Text {
  var places = 1, risk: Int = min(terms.reject_risk.parts, terms.accept_risk.parts)
  while risk < whole / 100 {
    places += 1
    risk *= 10
  }

  "{(chance * 100.0).to_fixed(places)}%"
}

// A plan that leaves more than this share of clear-cut batches without a verdict gets a warning.
const tolerable_inconclusive = 0.1

// Wald's lines only approximate the risks that were asked for, and know nothing of the maximum.
pub fn Outlook.warnings(self, terms: Terms) -> List<Text> {
  var warnings = List<Text>()
  if exceeds(@acceptable.rejected, terms.reject_risk) {
    warnings.push(
      "The real risk of rejecting an acceptable batch is "
        + excess_text(@acceptable.rejected, terms.reject_risk)
    )
  }

  if exceeds(@unacceptable.accepted, terms.accept_risk) {
    warnings.push(
      "The real risk of accepting an unacceptable batch is "
        + excess_text(@unacceptable.accepted, terms.accept_risk)
    )
  }

  if max(@acceptable.inconclusive, @unacceptable.inconclusive) > tolerable_inconclusive {
    warnings.push("Many reviews will end with no verdict. A larger maximum sample would help.")
  }

  warnings
}

// Some plans meet their risks exactly, and rounding mustn't make those look exceeded.
pub fn exceeds(chance: F64, risk: Percent) -> Bool { chance > risk.fraction() * (1.0 + 1e-9) }

// Shows as many places as it takes for the excess to be seen.
fn excess_text(chance: F64, risk: Percent) -> Text {
  require exceeds(chance, risk)

  var places = 1
  while (chance - risk.fraction()) * 100.0 * 10.0.powi(places) < 1.0 { places += 1 }
  "{(chance * 100.0).to_fixed(places)}%, above the {risk} asked for."
}
