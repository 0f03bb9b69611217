// All that's known about one batch, worked out once, so that every output tells the same story.
import ./forecast { forecast }
import ./outlook { Outlook, borderline_rate }
import ./plan { Plan }
import ./review { Finding, Review, review }
import ./wald { Boundary }

pub type Assessment {
  pub readonly plan: Plan,
  pub readonly results: List<Finding>,  // This includes any that came after the review ended.
  pub readonly review: Review,
  pub readonly outlook: Outlook,
}
  claim @review == review(@plan, @results)
  // Each forecast is for this very plan, at the rate that it's shown under.
  claim identical(@outlook.acceptable, forecast(@plan, @plan.terms.acceptable.fraction()))
  claim identical(@outlook.borderline, forecast(@plan, borderline_rate(@plan).fraction()))
  claim identical(@outlook.unacceptable, forecast(@plan, @plan.terms.unacceptable.fraction()))

pub fn Assessment.new(take plan: Plan, take results: List<Finding>) -> Assessment {
  claim result.plan == old plan and result.results == old results

  Assessment { review: review(plan, results), outlook: Outlook(plan), plan, results }
}

pub fn Assessment.headline(self) -> Text {
  tally = "{@review.errors.with_noun("error")} in {@review.checked.with_noun("file")}"
  match @review.outcome {
    :accepted => "Stop and accept: {tally}"
    :rejected => "Stop and reject: {tally}"
    :inconclusive => "Stop with no verdict: {tally}"
    :unfinished(_) => "No verdict yet: {tally}"
  }
}

pub fn Assessment.explanation(self) -> List<Text> {
  later = @results.size - @review.checked
  if later == 0 { return [@reason()] }
  [@reason(), "Not counted: {later.with_noun("later result")}."]
}

fn Assessment.reason(self) -> Text {
  limits = @plan.limits[@review.checked]
  match @review.outcome {
    :accepted => @limit_reached(:accept, limits.accept)
    :rejected => @limit_reached(:reject, limits.reject)
    :inconclusive => "The maximum sample was used up before either boundary was reached."
    :unfinished(:can_accept(needed)) =>
      "{needed.with_noun("more clean file")} would accept the batch, "
        + "at file {(@review.checked + needed).with_commas()}."
    :unfinished(:can_only_reject) => "The batch can't be accepted within the maximum sample of "
      + "{@plan.max_sample().with_noun("file")}, even if the rest are clean."
    :unfinished(:cannot_decide) => "The batch can't be accepted or rejected within the maximum "
      + "sample of {@plan.max_sample().with_noun("file")}, whatever the rest show."
  }
}

fn Assessment.limit_reached(self, boundary: Boundary, limit: Int) -> Text {
  is_closed = @plan.is_between_lines(@review.checked, @review.errors)
  "File {@review.checked.with_commas()} reached the {boundary.name} limit of {limit.with_commas()}"
    + if is_closed { ", under the closing rule." } else { "." }
}

pub fn closing_text(number: Int) -> Text {
  "accept with at most {number.with_noun("error")}, otherwise reject"
}
