// The report that the command prints.
import ./assessment { Assessment, closing_text }
import ./closing { smallest_maximum }
import ./outlook { Outlook, borderline_rate, chance_text }
import ./plan { Plan }
import ./wald { Terms }
import ./spans { limit_spans }

pub fn report(assessment: Assessment) -> Text {
  [
    verdict_section(assessment),
    plan_section(assessment.plan),
    outlook_section(assessment.plan, assessment.outlook),
    limits_section(assessment.plan),
  ].join("\n")
}

fn verdict_section(assessment: Assessment) -> Text {
  var text = "{assessment.headline()}\n"
  for sentence in assessment.explanation() { text.add("  {sentence}\n") }
  text
}

fn plan_section(plan: Plan) -> Text {
  terms = plan.terms
  var text = """
    The plan
      Acceptable error rate:    {terms.acceptable} (risk of rejecting: {terms.reject_risk})
      Unacceptable error rate:  {terms.unacceptable} (risk of accepting: {terms.accept_risk})
      Maximum sample:           {plan.max_sample().with_noun("file")}

    """
  if plan.closing is some(number) {
    text.add("  Closing rule:             {closing_text(number)}\n")
  }

  text
}

fn outlook_section(plan: Plan, outlook: Outlook) -> Text {
  terms = plan.terms
  var rows: List<List<Text>> = [
    ["True error rate", "Accept", "Reject", "No verdict", "Average files", "9 in 10 end by"],
  ]
  batches = [
    ("acceptable, {terms.acceptable}", outlook.acceptable),
    ("borderline, {borderline_rate(plan)}", outlook.borderline),
    ("unacceptable, {terms.unacceptable}", outlook.unacceptable),
  ]
  for (name, forecast) in batches {
    rows.push([
      name,
      chance_text(terms, forecast.accepted),
      chance_text(terms, forecast.rejected),
      chance_text(terms, forecast.inconclusive),
      forecast.mean_files.to_fixed(1).with_commas(),
      forecast.usual_files.with_commas(),
    ])
  }

  var text = "What to expect of a whole review\n{columns(rows)}"
  warnings = outlook.warnings(terms)
  for warning in warnings { text.add("  Warning: {warning}\n") }

  // A closing rule decides every review, so its only warnings are about the risks.
  if plan.closing is not none and not warnings.is_empty() {
    text.add("  {maximum_advice(terms)}\n")
  }

  text
}

const largest_advised = 10_000

fn maximum_advice(terms: Terms) -> Text {
  files = smallest_maximum(terms, largest_advised)
    else return "No maximum sample up to {largest_advised.with_noun("file")} keeps both risks."
  "The smallest maximum sample that keeps both risks, with --close auto, is "
    + "{files.with_noun("file")}."
}

fn limits_section(plan: Plan) -> Text {
  var rows: List<List<Text>> = [["Files checked", "Accept at or below", "Reject at or above"]]
  limits = limit_spans(
    plan.max_sample(),
    files => (plan.limit(:accept, files), plan.limit(:reject, files)),
  )
  for span in limits {
    (accept, reject) = span.value
    rows.push([span.files_text(" to "), limit_text(accept), limit_text(reject)])
  }

  "Limits on the errors found (- means not yet possible)\n{columns(rows)}"
}

fn limit_text(limit: Int?) -> Text {
  if limit is some(errors) { errors.with_commas() } else { "-" }
}

// Lays out an indented table, with the first column's cells at the left and the others' at the
// right.
fn columns(rows: [List<Text>]) -> Text {
  var widths = List.filled(rows[0].size, 0)
  for row in rows {
    for column, cell in row { widths[column] = max(widths[column], cell.size) }
  }

  var text = ""
  for row in rows {
    for column, cell in row {
      text.add("  ")
      text.add(if column == 0 { cell.pad_end(widths[0]) } else { cell.pad_start(widths[column]) })
    }

    text.add("\n")
  }

  text
}
