// The whole picture, as an SVG file.
import markup
import ./assessment { Assessment, closing_text }
import ./curves { Curves }
import ./drawing { Area, Point, label }
import ./staircase { staircase_panel, tone }
import ./wald { Terms }

const style: Html = embed "style.html"
const closing_style: Html = embed "closing_style.html"

const width = 1000
const left = 70.0

pub fn chart(assessment: Assessment) -> Text {
  explanation = assessment.explanation().join(" ")
  curves = Curves(assessment)
  var parts: List<Html> = [
    label(
      "headline {tone(assessment.review.outcome)}",
      Point { x: left, y: 50.0 },
      assessment.headline(),
    ),
    label("explanation", Point { x: left, y: 77.0 }, explanation),
    label("terms", Point { x: left, y: 100.0 }, terms_text(assessment.plan.terms)),
  ]

  var top = 184
  if assessment.plan.closing is some(number) {
    rule = "Closing rule: at file {assessment.plan.max_sample().with_commas()}, "
      + "{closing_text(number)}. A review stops as soon as that verdict is certain."
    parts.extend([closing_style, label("terms", Point { x: left, y: 120.0 }, rule)])
    top += 20
  }

  companion = Area { left, top: F64(top + 496), width: 405.0, height: 230.0 }
  parts.push(staircase_panel(assessment, Area { left, top: F64(top), width: 890.0, height: 370.0 }))
  parts.push(curves.acceptance_panel(assessment, companion))
  parts.push(curves.workload_panel(assessment, Area { ..companion, left: 555.0 }))

  var height = top + 796
  for warning in assessment.outlook.warnings(assessment.plan.terms) {
    parts.push(label("warning", Point { x: left, y: F64(height + 2) }, "Warning: {warning}"))
    height += 22
  }

  picture: Html = """
    <svg xmlns="http://www.w3.org/2000/svg" width="{width}" height="{height}" viewBox="0 0 {width} {height}" role="img">
    <title>{assessment.headline()}</title>
    <desc>{explanation}</desc>
    {style}<rect width="100%" height="100%" fill="#fff"/>
    {parts}</svg>

    """
  picture.xml()
}

fn terms_text(terms: Terms) -> Text {
  "Acceptable error rate {terms.acceptable} (risk of rejecting: {terms.reject_risk}). "
    + "Unacceptable error rate {terms.unacceptable} (risk of accepting: {terms.accept_risk})."
}
