// The whole picture, as an SVG file.
import markup
import ./assessment { Assessment }
import ./curves { Curves }
import ./drawing { Area, Point, label }
import ./staircase { staircase_panel, tone }
import ./wald { Terms }

const style: Html = embed "style.html"

const width = 1000
const left = 70.0

pub fn chart(assessment: Assessment) -> Text {
  explanation = assessment.explanation().join(" ")
  curves = Curves(assessment)
  var parts: List<Html> = [
    label(
      "headline {tone(assessment.review.outcome)}",
      Point { x: left, y: 50.0 },
      assessment.headline(),
    ),
    label("explanation", Point { x: left, y: 77.0 }, explanation),
    label("terms", Point { x: left, y: 100.0 }, terms_text(assessment.plan.terms)),
    staircase_panel(assessment, Area { left, top: 184.0, width: 890.0, height: 370.0 }),
    curves.acceptance_panel(assessment, Area { left, top: 680.0, width: 405.0, height: 230.0 }),
    curves.workload_panel(assessment, Area {
      left: 555.0,
      top: 680.0,
      width: 405.0,
      height: 230.0,
    }),
  ]

  var height = 980
  for warning in assessment.outlook.warnings(assessment.plan.terms) {
    parts.push(label("warning", Point { x: left, y: F64(height + 2) }, "Warning: {warning}"))
    height += 22
  }

  picture: Html = """
    <svg xmlns="http://www.w3.org/2000/svg" width="{width}" height="{height}" viewBox="0 0 {width} {height}" role="img">
    <title>{assessment.headline()}</title>
    <desc>{explanation}</desc>
    {style}<rect width="100%" height="100%" fill="#fff"/>
    {parts}</svg>

    """
  picture.xml()
}

fn terms_text(terms: Terms) -> Text {
  "Acceptable error rate {terms.acceptable} (risk of rejecting: {terms.reject_risk}). "
    + "Unacceptable error rate {terms.unacceptable} (risk of accepting: {terms.accept_risk})."
}
