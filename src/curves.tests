import ./chart { chart }
import ./helpers { closed_plan, lengthy_terms, likely_terms, terms_of, varied_terms }
import ./picture { Panel }
import ./plan { Plan }

// Each point of the curve has to be at the height that the forecast for its rate gives.
fn expect_curve(panel: Panel, class: Str, plan: Plan, tolerance: F64, height: fn(Forecast) -> F64) {
  [points] = panel.shapes(class) else panic("expected one curve")
  expect points.size > 100
  for (percent, drawn) in points {
    expect drawn.is_near(height(forecast(plan, percent.clamp(0.0, 100.0) / 100.0)), tolerance)
  }
}

// This curve jumps by whole files, and a rate that's read back may be just across a jump.
fn expect_usual_files(panel: Panel, assessment: Assessment) {
  [points] = panel.shapes("aside work") else panic("expected one curve")
  rates = Curves(assessment).forecasts.map(sample => sample.rate)
  expect points.size == rates.size
  for at, rate in rates {
    expect points[at].0.is_near(rate * 100.0, panel.width_blur())
    expect points[at].1.is_near(
      F64(forecast(assessment.plan, rate).usual_files),
      panel.height_blur(),
    )
  }
}

fn expect_curves(plan: Plan, files_tolerance: F64) {
  assessment = Assessment(plan, [])
  svg = chart(assessment)
  workload = Panel(svg, "workload")
  acceptance = Panel(svg, "acceptance")
  expect_curve(acceptance, "curve accept", plan, 0.01, sample => sample.accepted * 100.0)
  expect_curve(acceptance, "aside reject", plan, 0.01, sample => sample.rejected * 100.0)
  expect_curve(acceptance, "aside inconclusive", plan, 0.01, sample => sample.inconclusive * 100.0)
  expect_curve(workload, "curve work", plan, files_tolerance, sample => sample.mean_files)
  expect_usual_files(workload, assessment)
}

test "the curves show the plan's forecasts" {
  expect_curves(Plan(terms_of(each(varied_terms)), each(1, 60)), files_tolerance: 0.01)
}

// The picture is rounded to a thousandth of a pixel, and here a pixel is up to ten files high.
test "the curves show a long plan's forecasts" {
  expect_curves(Plan(terms_of(each(lengthy_terms)), 2_000), files_tolerance: 0.05)
}

test "the given rates are marked with the report's numbers" {
  svg = chart(Assessment(Plan(terms_of("2% 8% 5% 10%"), 150), []))
  for note in ["92.2% at 2%", "9.4% at 8%", "60.0 at 2%", "52.5 at 8%"] {
    expect svg.contains(">{note}</text>")
  }

  workload = Panel(svg, "workload")
  expect workload.shapes("mark work").map(mark => (mark[0].0.round_to(2), mark[0].1.round_to(1)))
    == [(2.0, 60.0), (8.0, 52.5)]
  expect workload.height_at(workload.shapes("aside work")[0], 2.0)?.round() == 105.0
  expect workload.height_at(workload.shapes("ceiling")[0], 2.0)?.round() == 150.0
}

test "the axis covers both rates, and only rates that can be" (terms: Terms) {
  axis = rate_axis(terms)
  expect 0.0 <= axis.low < terms.acceptable.fraction() * 100.0
  expect terms.unacceptable.fraction() * 100.0 < axis.high <= 100.0
}

test "the chart carries the report's warnings" {
  expect chart(Assessment(Plan(terms_of("2% 8% 5% 10%"), 100), []))
    .contains(">Warning: Many reviews")
}

test "one note doesn't cover the other where the curve is nearly level" {
  svg = chart(Assessment(Plan(terms_of("95% 99.9% 0.000001% 0.000001%"), 50), []))
  [first, second] = Panel(svg, "acceptance").notes() else panic("expected two notes")
  expect (first.0, second.0) == ("4.0284864% at 95%", "0.0000000% at 99.9%")
  expect first.1.gap_to(second.1) > 0.0
}

fn expect_legible_notes(plan: Plan) {
  svg = chart(Assessment(plan, []))
  for (id, class) in [("acceptance", "mark accept"), ("workload", "mark work")] {
    panel = Panel(svg, id)
    (notes, dots) = (panel.notes(), panel.dots(class))
    expect notes.size == 2 and dots.size == 2
    expect notes[0].1.gap_to(notes[1].1) >= 2.0  // Each has a white edge that's 2 pixels wide.
    for at, rate in [plan.terms.acceptable, plan.terms.unacceptable] {
      (text, extent) = notes[at]
      expect text.ends_with(" at {rate}") and panel.holds(extent)
      expect 0.0 < extent.gap_to(dots[at]) <= 21.0
    }
  }
}

test "each panel's notes are clear of each other, inside it and near their dots" (
  terms: Terms,
  size: u8,
  closing: u8?,
) {
  wald = Plan(terms, 1 + Int(size))
  expect_legible_notes(if closing is some(choice) { closed_plan(wald, choice) } else { wald })
}

test "the notes are clear of each other and near their dots for likely terms" (
  seed: u64,
  size: u8,
) {
  expect_legible_notes(Plan(likely_terms(seed), 1 + Int(size)))
}

// These put the dots level or nearly so, at the top of a panel, at its foot and in between.
test "long notes are clear of each other, inside their panel and near their dots" {
  rates = each("95% 99.9%", "0.000001% 0.000002%", "1.234567% 2.345678%", "91.234567% 99.999999%")
  risks = each("0.000001% 0.000001%", "5% 10%", "0.000001% 99%", "99% 0.000001%")
  expect_legible_notes(Plan(terms_of("{rates} {risks}"), each(1, 8, 50, 150)))
}
