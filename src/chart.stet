// The whole picture, as an SVG file.
import markup
import ./assessment { Assessment, closing_text }
import ./curves { Curves }
import ./drawing { Area, Point, label }
import ./plan { Plan }
import ./staircase { staircase_panel, tone }
import ./wald { Terms }

const style: Html = embed "style.html"

// Only a chart with a closing rule carries this. In style.html, it would change the bytes of every
// other chart too.
const closing_style: Html = embed "closing_style.html"

// The layout, in pixels. From the top, the picture has its heading, the main panel, the two lower
// panels side by side, and any warnings. A panel's size is that of its grid, so the gaps have to
// hold the titles, keys and captions.
const width = 1000
const left = 70.0
const headline_y = 50.0
const explanation_y = 77.0
const terms_y = 100.0
const terms_line_height = 20.0
const gap_above_main = 84.0
const main_width = 890.0
const main_height = 370.0
const gap_above_lower = 126.0
const lower_width = 405.0
const lower_height = 230.0
const gap_below_lower = 70.0
const warning_height = 22.0

// From the picture's bottom without a warning, to that warning's baseline.
const warning_drop = 2.0

pub fn chart(assessment: Assessment) -> Text {
  explanation = assessment.explanation().join(" ")
  var parts: List<Html> = [
    text_line("headline {tone(assessment.review.outcome)}", headline_y, assessment.headline()),
    text_line("explanation", explanation_y, explanation),
  ]

  plan_lines = terms_lines(assessment.plan)
  parts.extend(plan_lines)
  heading_bottom = terms_y + terms_line_height * F64(plan_lines.size - 1)

  main = Area { left, top: heading_bottom + gap_above_main, width: main_width, height: main_height }
  lower_left = Area {
    left,
    top: main.bottom() + gap_above_lower,
    width: lower_width,
    height: lower_height,
  }

  lower_right = Area { ..lower_left, left: main.right() - lower_width }
  curves = Curves(assessment)
  parts.push(staircase_panel(assessment, main))
  parts.push(curves.acceptance_panel(assessment, lower_left))
  parts.push(curves.workload_panel(assessment, lower_right))

  var height = lower_left.bottom() + gap_below_lower
  for warning in assessment.outlook.warnings(assessment.plan.terms) {
    parts.push(text_line("warning", height + warning_drop, "Warning: {warning}"))
    height += warning_height
  }

  picture: Html = """
    <svg xmlns="http://www.w3.org/2000/svg" width="{width}" height="{height}" viewBox="0 0 {width} {height}" role="img">
    <title>{assessment.headline()}</title>
    <desc>{explanation}</desc>
    {style}<rect width="100%" height="100%" fill="#fff"/>
    {parts}</svg>

    """
  picture.xml()
}

fn text_line(class: Str, y: F64, text: Str) -> Html { label(class, Point { x: left, y }, text) }

// There's a line for the rates and risks, and another for any closing rule.
fn terms_lines(plan: Plan) -> List<Html> {
  rates = text_line("terms", terms_y, terms_text(plan.terms))
  number = plan.closing else return [rates]
  rule = "Closing rule: at file {plan.max_sample().with_commas()}, {closing_text(number)}. "
    + "A review stops as soon as that verdict is certain."
  [rates, "{closing_style}{text_line("terms", terms_y + terms_line_height, rule)}"]
}

fn terms_text(terms: Terms) -> Text {
  "Acceptable error rate {terms.acceptable} (risk of rejecting: {terms.reject_risk}). "
    + "Unacceptable error rate {terms.unacceptable} (risk of accepting: {terms.accept_risk})."
}
