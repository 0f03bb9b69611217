// The companion panels: the chance of acceptance and the workload, against the true error rate.
import cores
import markup
import ./assessment { Assessment }
import ./drawing { Area, Axis, KeyRow, Mark, Plot, Point, legend, line, region, round_step, title }
import ./forecast { Forecast, forecast }
import ./outlook { chance_text }
import ./percent { Percent }
import ./wald { Terms }

// The axis is in percent, and the forecasts are in order of their rates.
pub type Curves { rates: Axis, forecasts: List<Forecast> }

const pieces = 120
const caption = "True error rate of the batch"

pub fn Curves.new(assessment: Assessment) -> Curves {
  plan = assessment.plan
  rates = rate_axis(plan.terms)
  samples = List.filled_by(pieces + 1, index => {
    (rates.low + (rates.high - rates.low) * (F64(index) / F64(pieces))) / 100.0
  })

  // The two given rates are marked, so the curves have to pass exactly through them.
  var forecasts = cores.map(samples, rate => forecast(plan, rate))
  forecasts.extend([assessment.outlook.acceptable, assessment.outlook.unacceptable])
  forecasts.sort_by(each_forecast => each_forecast.rate)
  Curves { rates, forecasts }
}

// Covers both given rates, and enough on either side for the curves to level off.
fn rate_axis(terms: Terms) -> Axis {
  good = terms.acceptable.fraction() * 100.0
  bad = terms.unacceptable.fraction() * 100.0
  margin = (bad - good) * 0.75
  (low, high) = (max(good - margin, 0.0), min(bad + margin, 100.0))

  // Rates that are close together have long labels, so fewer of those fit.
  step = round_step(high - low, if bad - good < 0.01 { 4 } else { 8 })
  axis = Axis { low, high, step, unit: "%" }.rounded_out()
  Axis { ..axis, high: min(axis.high, 100.0) }  // Rounding can take it a tick too far.
}

fn Curves.points(self, plot: Plot, height: fn(Forecast) -> F64) -> List<Point> {
  @forecasts.map(sample => plot.point(sample.rate * 100.0, height(sample)))
}

pub fn Curves.acceptance_panel(self, assessment: Assessment, area: Area) -> Html {
  plot = Plot { area, across: @rates, up: Axis { low: 0.0, high: 108.0, step: 25.0, unit: "%" } }
  accepted = @points(plot, sample => sample.accepted * 100.0)
  key: KeyRow = [
    ("curve accept", "Accept"),
    ("aside reject", "Reject"),
    ("aside inconclusive", "No verdict"),
  ]
  var layers: List<Html> = [
    shade("zone accept", plot, accepted),
    title(area, "Chance of acceptance"),
    plot.frame(caption),
    legend(area, [key]),
    line("aside reject", @points(plot, sample => sample.rejected * 100.0)),
    line("aside inconclusive", @points(plot, sample => sample.inconclusive * 100.0)),
    line("curve accept", accepted),
  ]

  marks = given_marks(assessment, (rate, given) => Mark {
    at: plot.point(given.rate * 100.0, given.accepted * 100.0),
    note: "{chance_text(assessment.plan.terms, given.accepted)} at {rate}",
  })

  layers.push(plot.marks("accept", marks))
  "<g id=\"acceptance\">\n{layers}</g>\n"
}

pub fn Curves.workload_panel(self, assessment: Assessment, area: Area) -> Html {
  most = @forecasts.map(sample => max(F64(sample.usual_files), sample.mean_files)).max()
    else panic("there are forecasts")
  plot = Plot { area, across: @rates, up: Axis.counting(most * 1.08, 6) }
  mean = @points(plot, sample => sample.mean_files)
  var key: KeyRow = [("curve work", "Average"), ("aside work", "9 in 10 end by")]
  var layers: List<Html> = [
    shade("zone work", plot, mean),
    title(area, "Expected workload, in files"),
    plot.frame(caption),
  ]

  maximum = F64(assessment.plan.max_sample())
  if maximum <= plot.up.high {
    key.push(("ceiling", "Maximum"))
    layers.push(line("ceiling", @points(plot, _ => maximum)))
  }

  layers.push(legend(area, [key]))
  layers.push(line("aside work", @points(plot, sample => F64(sample.usual_files))))
  layers.push(line("curve work", mean))
  marks = given_marks(assessment, (rate, given) => Mark {
    at: plot.point(given.rate * 100.0, given.mean_files),
    note: "{given.mean_files.to_fixed(1).with_commas()} at {rate}",
    // The curve usually rises through the first mark and falls through the second.
    prefers_below: rate == assessment.plan.terms.acceptable,
  })

  layers.push(plot.marks("work", marks))
  "<g id=\"workload\">\n{layers}</g>\n"
}

// Makes a mark for the acceptable rate and one for the unacceptable rate, each from its forecast.
fn given_marks(assessment: Assessment, mark: fn(Percent, Forecast) -> Mark) -> [Mark; 2] {
  [
    mark(assessment.plan.terms.acceptable, assessment.outlook.acceptable),
    mark(assessment.plan.terms.unacceptable, assessment.outlook.unacceptable),
  ]
}

// Fills the space below a curve.
fn shade(class: Str, plot: Plot, curve: [Point]) -> Html {
  region(class, curve + [plot.point(plot.across.high, 0.0), plot.point(plot.across.low, 0.0)])
}
