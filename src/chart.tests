import ./helpers {
  closed_plan, closed_plans, findings, lengthy_terms, likely_terms, long_results, terms_of,
  varied_terms,
}
import ./picture { Panel }
import ./plan { Plan }
import ./report { report }
import ./review { Finding }
import ./wald { Boundary }

fn usual_batch(results: Str, max_sample: Int = 150) -> Assessment {
  Assessment(Plan(terms_of("2% 8% 5% 10%"), max_sample), findings(results))
}

fn count_of(word: Str) -> Int? { word.replace(",", "").to_int() }

// Reads the report's table into an accept and a reject limit for each file, from the first.
fn printed_limits(text: Str) -> List<(Int?, Int?)> {
  rows = text.cut_text("Reject at or above\n").1 else panic("there's no table")
  var limits = List<(Int?, Int?)>()
  for row in rows.lines() {
    [first, ..] = row.words().list() else panic("the row is empty")
    [.., last, accept, reject] = row.words().list() else panic("the row is short")
    expect count_of(first) == limits.size + 1
    limits.grow_to(count_of(last) else panic("not a count"), (count_of(accept), count_of(reject)))
  }

  limits
}

fn marked_limit(marks: [List<(Int, Int)>], files: Int) -> Int? {
  mark = try marks.first_where(ends => ends[0].0 <= files <= ends[1].0)
  mark[0].1
}

// Returns a boundary's points: those of Wald's line, and then the closing rule's.
fn drawn_boundary(panel: Panel, boundary: Boundary) -> List<(F64, F64)> {
  pieces = panel.shapes("boundary {boundary.name}") + panel.shapes("closing {boundary.name}")
  pieces.flat_map(points => points)
}

// Where the boundary climbs one error a file, its height is blurred by a position's width too.
fn boundary_blur(panel: Panel, climb: [List<(F64, F64)>], files: Int) -> F64 {
  is_climbing = climb.any(ends => F64(files) >= ends[0].0 - panel.width_blur())
  panel.height_blur() + if is_climbing { panel.width_blur() } else { 0.0 }
}

// Each label is at the middle of a mark, or just after one that's on the closing rule's climb. It
// names just the files that the table gives its limit.
fn expect_true_labels(panel: Panel, boundary: Boundary, printed: [Int?]) {
  marks = panel.counts("limit {boundary.name}")
  climb = panel.shapes("closing accept")
  for (text, across) in panel.labels("span {boundary.name}") {
    mark = marks.first_where(ends => {
      middle = F64(ends[0].0 + ends[1].0) / 2.0
      is_on_climb =
        boundary == :accept and climb.any(line => middle >= line[0].0 - panel.width_blur())
      across.is_near(middle, panel.width_blur()) or (is_on_climb and middle < across < middle + 0.6)
    }) else panic("the label has no mark")

    holds = (printed.find(mark[0].1), printed.find_last_where(limit => limit == mark[0].1))
    named = text.split_text("–").filter_map(count_of).map(files => files - 1)
    expect (named.first(), named.last()) == holds
  }
}

fn expect_agreement(assessment: Assessment) {
  plan = assessment.plan
  limits = printed_limits(report(assessment))
  expect limits.size == plan.max_sample()

  // The table may run on past the picture's edge.
  for before, row in limits {
    expect row == (plan.limit(:accept, before + 1), plan.limit(:reject, before + 1))
  }

  panel = Panel(chart(assessment), "staircase")
  blur = panel.height_blur()
  climb = panel.shapes("closing accept")
  (accept_line, reject_line) = (drawn_boundary(panel, :accept), drawn_boundary(panel, :reject))
  (accept_marks, reject_marks) = (panel.counts("limit accept"), panel.counts("limit reject"))
  expect_true_labels(panel, :accept, limits.map(row => row.0))
  expect_true_labels(panel, :reject, limits.map(row => row.1))

  // No verdict that's in the table is missing from the picture.
  if limits.any(row => row.0 is not none) { expect accept_line.size > 0 and accept_marks.size > 0 }
  if limits.any(row => row.1 is not none) { expect reject_line.size > 0 and reject_marks.size > 0 }

  for files in 1..=panel.last_count() {
    (accept, reject) = limits[files - 1]
    expect (marked_limit(accept_marks, files), marked_limit(reject_marks, files))
      == (accept, reject)

    // Each limit is the nearest count that's on its line or beyond it.
    lower = panel.height_at(accept_line, F64(files))
    upper = panel.height_at(reject_line, F64(files))
    lower_blur = boundary_blur(panel, climb, files)
    match accept {
      some(errors) => expect lower is some(at) and -lower_blur < at - F64(errors) < 1.0 + lower_blur
      none => expect lower is none or lower is some(at) and at < lower_blur
    }

    match reject {
      some(errors) => expect upper is some(at) and -blur < F64(errors) - at < 1.0 + blur
      none => expect upper is none or upper is some(at) and at > F64(files) - blur
    }
  }
}

test "the printed limits agree with the drawn boundaries at every step" {
  expect_agreement(Assessment(Plan(terms_of(each(varied_terms)), each(1, 2, 19, 150)), []))
}

test "printed and drawn limits agree for any terms" (terms: Terms, size: u8) {
  expect_agreement(Assessment(Plan(terms, 1 + size % 64), []))
}

test "printed and drawn limits agree for any results" (
  terms: Terms,
  size: u8,
  results: List<Finding>,
) {
  expect_agreement(Assessment(Plan(terms, 1 + Int(size)), results))
}

type Course = along_accept | wandering | along_reject

fn long_batch(plan: Plan, course: Course, lingering: Int, size: Int, seed: u64 = 1) -> Assessment {
  rate = match course {
    :along_accept => 0.0
    :wandering => plan.line(:accept).slope
    :along_reject => 1.0
  }

  Assessment(plan, long_results(plan, seed, rate, lingering, size))
}

// The results decide how many files the panel shows, and so where everything in it is drawn.
test "printed and drawn limits agree for thousands of files, however far the review has got" {
  plan = Plan(terms_of(each(varied_terms + lengthy_terms)), 3_000)
  size = each(0, 400, 3_000)
  expect_agreement(long_batch(plan, :wandering, size, size))
}

type LikelyBatch { seed: u64, course: Course, max_sample: u8, lingering: u8, more: u8 }

fn LikelyBatch.assessment(self) -> Assessment {
  plan = Plan(likely_terms(@seed), 100 + 7 * Int(@max_sample))
  lingering = plan.max_sample() * @lingering / 255
  long_batch(plan, @course, lingering, lingering + @more, @seed)
}

test "printed and drawn limits agree for a likely batch" (batch: LikelyBatch) {
  expect_agreement(batch.assessment())
}

test "the staircase rises at each error, and points to where acceptance is" {
  panel = Panel(chart(usual_batch("..xx.")), "staircase")
  expect panel.counts("steps") == [[(0, 0), (2, 0), (3, 1), (4, 2), (5, 2)]]
  expect panel.counts("end unfinished") == [[(5, 2)]]
  expect panel.counts("ahead") == [[(5, 2), (82, 2)]]
}

test "the staircase ends at the verdict" {
  svg = chart(usual_batch("xx.x.....x"))
  panel = Panel(svg, "staircase")
  expect panel.counts("steps") == [[(0, 0), (1, 1), (2, 2), (3, 2), (4, 3)]]
  expect panel.counts("end reject") == [[(4, 3)]]
  expect panel.counts("ahead").is_empty()
  expect svg.contains(">Stop and reject: 3 errors in 4 files</text>")
}

// What the report's first two lines tell the reviewer.
type Told { tone: Text, files: Int, errors: Int, accepted_at: Int? }

table tone_of(verdict: Str) -> Str {
  "Stop and accept"      => "accept"
  "Stop and reject"      => "reject"
  "Stop with no verdict" => "inconclusive"
  else                   => "unfinished"
}

fn Told.new(text: Str) -> Told {
  [headline, reason, ..] = text.lines() else panic("the report is short")
  (verdict, some(tally)) = headline.cut(':') else panic("there's no tally")
  [errors, files] = tally.words().filter_map(count_of) else panic("expected two counts")

  // A limit is never overshot.
  if tone_of(verdict) is "accept" | "reject" {
    expect reason.trim_suffix(".").words().filter_map(count_of) == [files, errors]
  }

  told = Told { tone: tone_of(verdict), files, errors, accepted_at: none }
  if not reason.contains("would accept") { return told }

  [needed, at] = reason.trim_suffix(".").words().filter_map(count_of) else panic("expected two")
  expect at == files + needed
  Told { ..told, accepted_at: at }
}

fn expect_staircase(assessment: Assessment) {
  told = Told(report(assessment))
  panel = Panel(chart(assessment), "staircase")
  var errors_after: List<Int> = [0]
  for before, finding in assessment.results {
    errors_after.push(errors_after[before] + if finding == :error { 1 } else { 0 })
  }

  // It runs from the origin to the reported count, and only turns at counts that the review had.
  [corners] = panel.counts("steps") else panic("expected one staircase")
  end = (told.files, told.errors)
  expect corners.first() == (0, 0) and corners.last() == end and corners.is_sorted()
  for (files, errors) in corners { expect errors == errors_after[files] }
  expect panel.counts("end {told.tone}") == [[end]]
  expect panel.shows(panel.shapes("end {told.tone}")[0][0])

  steps = panel.shapes("steps")[0]
  for files in 1..=told.files {
    height = panel.height_at(steps, F64(files)) else panic("the staircase has a gap")
    expect height.round() == F64(errors_after[files])
  }

  for boundary in Boundary.all {
    expect_touch_only_at_verdict(panel, boundary, told, errors_after)
  }

  if told.accepted_at is some(files) {
    expect panel.counts("ahead") == [[end, (files, told.errors)]]
    expect panel.counts("goal") == [[(files, told.errors)]]
    expect panel.counts("limit accept").any(mark => mark[0] == (files, told.errors))
  } else {
    expect panel.counts("ahead").is_empty() and panel.counts("goal").is_empty()
  }
}

// Both are straight from one file to the next, so they can't meet in between and part again.
fn expect_touch_only_at_verdict(panel: Panel, boundary: Boundary, told: Told, errors_after: [Int]) {
  edge = drawn_boundary(panel, boundary)
  climb = if boundary == :accept { panel.shapes("closing accept") } else { [] }
  marks = panel.counts("limit {boundary.name}")
  for files in 0..=told.files {
    errors = errors_after[files]
    is_verdict = files == told.files and told.tone == boundary.name

    // A count can miss a line by less than the picture shows, but the marks are exact.
    expect (marked_limit(marks, files) == errors) == is_verdict
    if panel.height_at(edge, F64(files)) is some(height) {
      beyond = if boundary == :accept { height - F64(errors) } else { F64(errors) - height }
      blur = boundary_blur(panel, climb, files)
      expect if is_verdict { beyond > -blur } else { beyond < blur }
    } else {
      expect not is_verdict
    }
  }
}

test "any staircase ends at the reported count, and touches a line only for a verdict" (
  terms: Terms,
  size: u8,
  results: List<Finding>,
) {
  expect_staircase(Assessment(Plan(terms, 1 + Int(size)), results))
}

test "a likely batch's staircase agrees with its report" (batch: LikelyBatch) {
  expect_staircase(batch.assessment())
}

test "every short staircase agrees with its report" {
  plan = Plan(terms_of(each(varied_terms)), 5)
  var marks = ""
  for _ in 0..each(0..=6) { marks.add(each(".", "x")) }
  expect_staircase(Assessment(plan, findings(marks)))
}

test "a staircase of thousands of files agrees with its report, however it ends" {
  plan = Plan(terms_of(each(lengthy_terms + ["25% 75% 10% 10%"])), 3_000)
  (course, lingering, size, verdict) = each(
    (Course.along_accept, 2_000, 3_010, "Stop and accept"),
    (Course.along_reject, 2_000, 3_010, "Stop and reject"),
    (Course.wandering, 3_000, 3_010, "Stop with no verdict"),
    (Course.along_accept, 2_000, 2_000, "would accept the batch"),
  )
  batch = long_batch(plan, course, lingering, size)
  expect batch.review.checked >= lingering and report(batch).contains(verdict)
  expect_staircase(batch)
}

test "a far-off maximum is left off the chart, but the review never is" {
  expect Panel(chart(usual_batch("")), "staircase").last_count() == 150
  expect Panel(chart(usual_batch("", 5_000)), "staircase").last_count() == 72
  long_review = usual_batch((".".repeat(22) + "x").repeat(30), 5_000)
  expect long_review.review.outcome == :unfinished(:can_accept(34))
  expect Panel(chart(long_review), "staircase").last_count() >= 724
}

test "the reject line is drawn when rejecting takes far longer than accepting" {
  panel = Panel(chart(Assessment(Plan(terms_of("47% 52% 0.1% 40%"), 3_000), [])), "staircase")
  expect panel.shapes("boundary reject").size == 1
}

test "a limit that runs past the panel's edge is labeled with all of its files" {
  expect chart(usual_batch("", 5_000)).contains(">59–81<")
}

test "the caption says whether the maximum is shown" {
  expect chart(usual_batch("")).contains(">Files checked, up to the maximum of 150<")
  expect chart(usual_batch("", 5_000)).contains(">Files checked: the first 72 of at most 5,000<")
}

test "a chart with no boundary in reach says so" {
  expect chart(usual_batch("", 2)).contains("No results can reach a boundary")
  expect not chart(usual_batch("", 3)).contains("No results can reach a boundary")
}

fn expect_closed_chart(assessment: Assessment) {
  expect_agreement(assessment)
  expect_staircase(assessment)

  // Each zone is shaded right up to its boundary, and the boundary has no gap at its bend.
  panel = Panel(chart(assessment), "staircase")
  for boundary in Boundary.all {
    edge = drawn_boundary(panel, boundary)
    expect panel.shapes("zone {boundary.name}")[0][..edge.size] == edge
    if edge is [_, before, after, _] {
      expect before.0 == after.0 and before.1.is_near(after.1, panel.height_blur())
    }
  }
}

test "the limits, the boundaries and the staircase agree under a closing rule" {
  set_time_limit(120s)
  max_sample = each(1, 2, 6, 19)
  for plan in closed_plans(Plan(terms_of(each(varied_terms)), max_sample)) {
    for course in Course.all {
      expect_closed_chart(long_batch(plan, course, max_sample - 2, max_sample))
    }
  }
}

test "a closing rule's chart agrees with its report for any terms" (
  terms: Terms,
  size: u8,
  choice: u8,
  results: List<Finding>,
) {
  expect_closed_chart(Assessment(closed_plan(Plan(terms, 1 + Int(size)), choice), results))
}

test "a closing rule's chart agrees with its report for a likely batch" (
  batch: LikelyBatch,
  choice: u8,
) {
  open = batch.assessment()
  expect_closed_chart(Assessment(closed_plan(open.plan, choice), open.results))
}

fn closed_chart(terms: Str, max_sample: Int, number: Int) -> Text {
  chart(Assessment(Plan(terms_of(terms), max_sample).closed(number), []))
}

test "a closing rule is stated, levels the reject boundary off and makes the accept one climb" {
  svg = closed_chart("2% 8% 5% 10%", 150, 6)
  expect svg.contains(">Closing rule: at file 150, accept with at most 6 errors, otherwise reject.")

  // The lines of this plan are at half the files, less one or plus one.
  panel = Panel(closed_chart("25% 75% 10% 10%", 20, 10), "staircase")
  expect panel.counts("closing reject").is_empty()
  expect panel.counts("closing accept") == [[(18, 8), (20, 10)]]
  stricter = Panel(closed_chart("25% 75% 10% 10%", 21, 10), "staircase")
  expect stricter.counts("boundary reject") == [[(0, 1), (20, 11)]]
  expect stricter.counts("closing reject") == [[(20, 11), (21, 11)]]
  expect stricter.counts("closing accept") == [[(20, 9), (21, 10)]]
}

test "the key names just those of the closing rule's parts that are drawn" {
  (terms, max_sample, number, drawn) = each(
    ("2% 8% 5% 10%", 150, 6, "accept reject"),
    ("2% 8% 5% 10%", 150, 4, "reject"),
    ("2% 8% 5% 10%", 150, 8, "accept"),
    ("2% 8% 5% 10%", 5_000, 218, ""),      // The panel stops long before the bends.
    ("25% 75% 10% 10%", 20, 9, "reject"),  // These two end exactly on one of Wald's lines.
    ("25% 75% 10% 10%", 20, 10, "accept"),
  )
  svg = closed_chart(terms, max_sample, number)
  for name in ["accept", "reject"] {
    expect svg.contains(">Closing rule: certain to {name}<") == drawn.contains(name)
    expect Panel(svg, "staircase").shapes("closing {name}").is_empty() != drawn.contains(name)
  }
}

test "a zone's name is left out where a limit's label would run into it" {
  expect closed_chart("2% 8% 5% 10%", 150, 6).contains(">ACCEPT<")
  crowded = closed_chart("2% 8% 5% 10%", 46, 0)
  expect crowded.contains(">36–46<") and not crowded.contains(">ACCEPT<")
}

test "a label on the closing rule's climb is beside it, and the others stay under their marks" {
  panel = Panel(closed_chart("10% 30% 5% 10%", 20, 5), "staircase")
  [_, before, on_climb, ..] = panel.labels("span accept") else panic("labels are missing")
  expect before.0 == "15–16" and before.1.is_near(15.5, panel.width_blur())
  expect on_climb.0 == "17" and 17.15 < on_climb.1 < 17.3
}
