// The report that the command prints.
import ./plan { Plan, stretches }
import ./review { Review }
import ./wording { explanation, files_text, headline }

// `given` is the number of results, including any that came after the review ended.
pub fn report(plan: Plan, review: Review, given: Int) -> Text {
  [verdict_section(plan, review, given), plan_section(plan), limits_section(plan)].join("\n")
}

fn verdict_section(plan: Plan, review: Review, given: Int) -> Text {
  var text = "{headline(review)}\n"
  for sentence in explanation(plan, review, given) { text.add("  {sentence}\n") }
  text
}

fn plan_section(plan: Plan) -> Text {
  terms = plan.terms
  """
    The plan
      Acceptable error rate:    {terms.acceptable}, with a {terms.reject_risk} risk of rejecting
      Unacceptable error rate:  {terms.unacceptable}, with a {terms.accept_risk} risk of accepting
      Maximum sample:           {files_text(plan.max_sample())}

    """
}

fn limits_section(plan: Plan) -> Text {
  var rows: List<List<Text>> = [["Files checked", "Accept at or below", "Reject at or above"]]
  limits =
    stretches(plan.max_sample(), files => (plan.limit(:accept, files), plan.limit(:reject, files)))
  for stretch in limits {
    (first, last, (accept, reject)) = (stretch.first, stretch.last, stretch.value)
    files = if first == last {
      first.with_commas()
    } else {
      "{first.with_commas()} to {last.with_commas()}"
    }

    rows.push([files, limit_text(accept), limit_text(reject)])
  }

  "Limits on the errors found (- means not yet possible)\n{columns(rows)}"
}

fn limit_text(limit: Int?) -> Text {
  if limit is some(errors) { errors.with_commas() } else { "-" }
}

// Lays out an indented table, with each cell at the right of its column.
fn columns(rows: [List<Text>]) -> Text {
  var widths = List.filled(rows[0].size, 0)
  for row in rows {
    for column, cell in row { widths[column] = max(widths[column], cell.size) }
  }

  var text = ""
  for row in rows {
    for column, cell in row { text.add("  {cell.pad_start(widths[column])}") }
    text.add("\n")
  }

  text
}
