// The main panel: the errors found, as a staircase between the two boundaries.
import markup
import ./assessment { Assessment }
import ./drawing {
  Area, Axis, KeyRow, Plot, Point, dot, label, legend, line, region, text_width, title,
}
import ./plan { Plan }
import ./review { Outcome, Review, errors_in, is_between }
import ./wald { Boundary, Line }
import ./spans { limit_spans }

pub fn staircase_panel(assessment: Assessment, area: Area) -> Html {
  plan = assessment.plan
  review = assessment.review
  shown = files_shown(assessment)
  most_errors = F64(plan.limits[shown].reject)

  // The margin below zero leaves room to label the first accept limit.
  var plot = Plot {
    area,
    across: Axis.counting(F64(shown), 12),
    up: Axis { ..Axis.counting(most_errors * 1.08, 10), low: most_errors * -0.08 },
  }

  maximum = plan.max_sample().with_commas()
  caption = if shown == plan.max_sample() {
    "Files checked, up to the maximum of {maximum}"
  } else {
    "Files checked: the first {shown.with_commas()} of at most {maximum}"
  }

  key = key_rows(plot, assessment)
  plot.area = area.below_key(key)

  var layers: List<Html> = [
    zone(plot, plan, :accept),
    zone(plot, plan, :reject),
    title(area, "Errors found, file by file"),
    plot.frame(caption),
    legend(area, key),
    limit_marks(plot, plan, :accept, shown),
    limit_marks(plot, plan, :reject, shown),
    way_ahead(plot, review),
    steps(plot, assessment),
  ]
  if plan.limit(:accept, shown) is none and plan.limit(:reject, shown) is none {
    middle = plot.point(plot.across.high / 2.0, plot.up.high * 0.9)
    layers.push(label("caption", middle, "No results can reach a boundary in so few files."))
  }

  "<g id=\"staircase\">\n{layers}</g>\n"
}

// A maximum far beyond the review would squeeze it into one corner, so the panel then stops early.
// It always takes in the review, its way to acceptance, and the first chance of each verdict.
fn files_shown(assessment: Assessment) -> Int {
  claim assessment.review.checked <= result <= assessment.plan.max_sample()
  claim if assessment.review.outcome is :unfinished(:can_accept(needed)) {
    assessment.review.checked + needed <= result
  }

  // Any verdict that the plan can give has a limit on show.
  claim every boundary: Boundary {
    if has_limit(assessment.plan, boundary, assessment.plan.max_sample()) {
      has_limit(assessment.plan, boundary, result)
    }
  }

  plan = assessment.plan
  review = assessment.review
  ahead = if review.outcome is :unfinished(:can_accept(needed)) { needed } else { 0 }
  both_in_reach = max(files_to_reach(plan, :accept), files_to_reach(plan, :reject))
  of_interest = max(max(review.checked + ahead, both_in_reach), 10)
  if plan.max_sample() <= 5 * of_interest { plan.max_sample() } else { 2 * of_interest }
}

spec fn has_limit(plan: Plan, boundary: Boundary, last: Int) -> Bool {
  any files in 0..=last { plan.limit(boundary, files) is not none }
}

// Returns the first file at which the boundary can be reached, or else the maximum sample.
fn files_to_reach(plan: Plan, boundary: Boundary) -> Int {
  for files in 0..plan.max_sample() {
    if plan.limit(boundary, files) is not none { return files }
  }

  plan.max_sample()
}

// The part of a boundary that's inside the plot. It follows Wald's line until a closing rule takes
// over. Each list has the two ends of a straight piece, or is empty.
type Outline { walds: List<Point>, closing: List<Point> = [] }

// Rounding can bring a bend that's exactly at the plot's edge inside it, by less than this.
const sliver_of_a_file = 1e-6

fn Outline.new(plot: Plot, plan: Plan, boundary: Boundary) -> Outline {
  walds = plan.line(boundary)
  last = plot.across.high
  if plan.closing_line(boundary) is some(closing) {
    bend = max((closing.intercept - walds.intercept) / (walds.slope - closing.slope), 0.0)
    if bend < last - sliver_of_a_file {
      return Outline {
        walds: piece(plot, walds, 0.0, bend),
        closing: piece(plot, closing, bend, last),
      }
    }
  }

  Outline { walds: piece(plot, walds, 0.0, last) }
}

// Returns the ends of a line between two numbers of files, cut off at the plot's top and bottom. A
// level line meets those at infinity, so it isn't cut.
fn piece(plot: Plot, edge: Line, from: F64, to: F64) -> List<Point> {
  first = max((plot.up.low - edge.intercept) / edge.slope, from)
  last = min((plot.up.high - edge.intercept) / edge.slope, to)
  if first >= last { return [] }
  [plot.point(first, edge.at(first)), plot.point(last, edge.at(last))]
}

// The first row is full, so a closing rule's pieces get a second.
fn key_rows(plot: Plot, assessment: Assessment) -> List<KeyRow> {
  var first: KeyRow = [
    ("steps", "Errors so far"),
    ("boundary accept", "Accept line"),
    ("boundary reject", "Reject line"),
    ("limit", "Whole-number limit, and the files that it holds for"),
  ]
  if assessment.review.outcome is :unfinished(:can_accept(_)) {
    first.push(("ahead", "Shortest way to accept"))
  }

  second = closing_key(plot, assessment.plan)
  if second.is_empty() { [first] } else { [first, second] }
}

// Names the closing rule's pieces, if any are drawn. That depends on the plot's axes, not its size.
fn closing_key(plot: Plot, plan: Plan) -> KeyRow {
  var key: KeyRow = []
  if not Outline(plot, plan, :accept).closing.is_empty() {
    key.push(("closing accept", "Closing rule: certain to accept"))
  }

  if not Outline(plot, plan, :reject).closing.is_empty() {
    key.push(("closing reject", "Closing rule: certain to reject"))
  }

  key
}

// Draws a boundary, and shades what's beyond it.
fn zone(plot: Plot, plan: Plan, boundary: Boundary) -> Html {
  outline = Outline(plot, plan, boundary)
  edge = outline.walds + outline.closing
  [start, .., end] = edge else return ""
  beyond = match boundary {
    :accept => plot.area.bottom()
    :reject => plot.area.top
  }

  corners = edge + [Point { x: end.x, y: beyond }, Point { x: start.x, y: beyond }]
  var shapes: List<Html> = [region("zone {boundary.name}", corners)]
  if not outline.walds.is_empty() { shapes.push(line("boundary {boundary.name}", outline.walds)) }
  if not outline.closing.is_empty() {
    shapes.push(line("closing {boundary.name}", outline.closing))
  }

  "{shapes}{zone_name(plot, plan, boundary)}"
}

// The name goes in the zone's far corner, if there's room for it there.
fn zone_name(plot: Plot, plan: Plan, boundary: Boundary) -> Html {
  area = plot.area
  files_wide = plot.across.high * 130.0 / area.width
  inner_end = match boundary {
    :accept => plot.across.high - files_wide
    :reject => files_wide
  }

  edge = plot.point(inner_end, height_to_clear(plan, boundary, inner_end))
  (corner, depth) = match boundary {
    :accept => (Point { x: area.right() - 14.0, y: area.bottom() - 14.0 }, area.bottom() - edge.y)
    :reject => (Point { x: area.left + 14.0, y: area.top + 28.0 }, edge.y - area.top)
  }

  if depth < 70.0 { return "" }
  label("zone-name {boundary.name}", corner, boundary.name.upper_ascii())
}

// A small closing number makes each error so tall that a limit's mark and label can be deep inside
// the zone. So under a closing rule, the name has to clear the next whole count beyond the
// boundary.
fn height_to_clear(plan: Plan, boundary: Boundary, files: F64) -> F64 {
  walds = plan.line(boundary).at(files)
  closing = plan.closing_line(boundary) else return walds
  match boundary {
    :accept => max(walds, closing.at(files)).floor()
    :reject => min(walds, closing.at(files)).ceil()
  }
}

// Draws each limit as a level mark over the files that it holds for. The panel's edge may cut a
// mark short, but its label still names all of them.
fn limit_marks(plot: Plot, plan: Plan, boundary: Boundary, shown: Int) -> Html {
  var shapes = List<Html>()
  for span in limit_spans(plan.max_sample(), files => plan.limit(boundary, files)) {
    if span.first > shown { break }
    errors = span.value else continue
    last_shown = min(span.last, shown)
    start = plot.point(F64(span.first), F64(errors))
    end = plot.point(F64(last_shown), F64(errors))
    shapes.push(line("limit {boundary.name}", [start, end]))

    files = span.files_text("–")
    files_wide = F64(last_shown - span.first + 1)
    if text_width(files) + 6.0 <= files_wide * plot.area.width / plot.across.high {
      away = match boundary {
        :accept => 16.0
        :reject => -8.0
      }

      // The closing rule's steep climb ends on its marks, and would cross a label straight below.
      is_on_climb = boundary == :accept and plan.is_between_lines(span.first, errors)
      along = if is_on_climb { text_width(files) / 2.0 + 3.0 } else { (end.x - start.x) / 2.0 }
      shapes.push(label("span {boundary.name}", start.moved(along, away), files))
    }
  }

  "{shapes}"
}

type Count { files: Int, errors: Int }

// Each riser leans across its own file. An upright one would have a corner at a count that the
// review never had, which could touch a line and suggest a verdict that wasn't given.
fn step_corners(assessment: Assessment) -> List<Count> {
  spec ended = assessment.review
  claim result.first() == Count { files: 0, errors: 0 }
  claim result.last() == Count { files: ended.checked, errors: ended.errors }

  // Each corner is a count that the review had.
  claim every corner in result {
    0 <= corner.files <= ended.checked
      and corner.errors == errors_in(assessment.results, corner.files)
  }

  // None is cut off: each stroke goes onward, and is level or else just one file wide.
  claim every at in 1..result.size { is_stroke(result[at - 1], result[at]) }

  // It never reaches a limit without a verdict.
  claim every corner in result {
    is_between(assessment.plan, corner.files, corner.errors)
      or (corner.files == ended.checked and ended.outcome is :accepted | :rejected)
  }

  var corners: List<Count> = [Count { files: 0, errors: 0 }], errors = 0
  for before in 0..assessment.review.checked {
    invariant errors == errors_in(assessment.results, before)
    invariant corners.last() is some(latest) and latest.files <= before and latest.errors == errors

    if assessment.results[before] == :clean { continue }
    corners.push(Count { files: before, errors })
    errors += 1
    corners.push(Count { files: before + 1, errors })
  }

  corners.push(Count { files: assessment.review.checked, errors })
  corners
}

spec fn is_stroke(start: Count, end: Count) -> Bool {
  end.files == start.files + 1 or (start.files <= end.files and end.errors == start.errors)
}

fn steps(plot: Plot, assessment: Assessment) -> Html {
  var points =
    step_corners(assessment).map(count => plot.point(F64(count.files), F64(count.errors)))
  points.dedup()
  end = points[points.size - 1]
  "{line("steps", points)}{dot("end {tone(assessment.review.outcome)}", end, 7)}"
}

fn way_ahead(plot: Plot, review: Review) -> Html {
  :unfinished(:can_accept(needed)) = review.outcome else return ""
  start = plot.point(F64(review.checked), F64(review.errors))
  goal = plot.point(F64(review.checked + needed), F64(review.errors))
  "{line("ahead", [start, goal])}{dot("goal", goal, 6)}"
}

// Returns the class that gives an outcome its color.
pub fn tone(outcome: Outcome) -> Text {
  match outcome {
    :accepted => "accept"
    :rejected => "reject"
    :inconclusive => "inconclusive"
    :unfinished(_) => "unfinished"
  }
}
