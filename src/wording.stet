// The sentences that the report and the chart share.
import ./plan { Plan }
import ./review { Review }

pub fn files_text(count: Int) -> Text { count.with_noun("file") }

pub fn headline(review: Review) -> Text {
  tally = "{review.errors.with_noun("error")} in {files_text(review.checked)}"
  match review.outcome {
    :accepted => "Stop and accept: {tally}"
    :rejected => "Stop and reject: {tally}"
    :inconclusive => "Stop with no verdict: {tally}"
    :unfinished(_) => "No verdict yet: {tally}"
  }
}

// `given` is the number of results, including any that came after the review ended.
pub fn explanation(plan: Plan, review: Review, given: Int) -> List<Text> {
  limits = plan.limits[review.checked]
  var sentences: List<Text> = [
    match review.outcome {
      :accepted => "File {review.checked.with_commas()} reached the accept limit of {limits.accept.with_commas()}."
      :rejected => "File {review.checked.with_commas()} reached the reject limit of {limits.reject.with_commas()}."
      :inconclusive => "The maximum sample was used up before either boundary was reached."
      :unfinished(some(needed)) => "{needed.with_noun("more clean file")} "
        + "would accept the batch, at file {(review.checked + needed).with_commas()}."
      :unfinished(none) => "The batch can't be accepted within the maximum sample of "
        + "{files_text(plan.max_sample())}, even if the rest are clean."
    },
  ]

  later = given - review.checked
  if later > 0 {
    sentences.push("{later.with_noun("later result is", "later results are")} not counted.")
  }

  sentences
}
