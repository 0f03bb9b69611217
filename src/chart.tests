import ./helpers { findings, terms_of, varied_terms }
import ./picture { Panel, height_at }
import ./plan { Plan }
import ./report { report }

fn usual_batch(results: Str, max_sample: Int = 150) -> Assessment {
  Assessment(Plan(terms_of("2% 8% 5% 10%"), max_sample), findings(results))
}

// Reads the report's table into an accept and a reject limit for each file, from the first.
fn printed_limits(text: Str) -> List<(Int?, Int?)> {
  rows = text.cut_text("Reject at or above\n").1 else panic("there's no table")
  var limits = List<(Int?, Int?)>()
  for row in rows.lines() {
    [first, ..] = row.words().list() else panic("the row is empty")
    [.., last, accept, reject] = row.words().list() else panic("the row is short")
    expect first.to_int() == limits.size + 1
    limits.grow_to(last.to_int() else panic("not a count"), (accept.to_int(), reject.to_int()))
  }

  limits
}

fn marked_limit(marks: [List<(Int, Int)>], files: Int) -> Int? {
  mark = try marks.first_where(ends => ends[0].0 <= files <= ends[1].0)
  mark[0].1
}

// The picture is rounded to a thousandth of a pixel, which is less than this many errors.
const blur = 0.002

fn expect_agreement(terms: Terms, max_sample: Int) {
  assessment = Assessment(Plan(terms, max_sample), [])
  limits = printed_limits(report(assessment))
  expect limits.size == max_sample

  panel = Panel(chart(assessment), "staircase")
  accept_line = panel.shapes("boundary accept").flat_map(points => points)
  reject_line = panel.shapes("boundary reject").flat_map(points => points)
  (accept_marks, reject_marks) = (panel.counts("limit accept"), panel.counts("limit reject"))
  for files in 1..=panel.last_count() {
    (accept, reject) = limits[files - 1]
    expect (marked_limit(accept_marks, files), marked_limit(reject_marks, files))
      == (accept, reject)

    // Each limit is the nearest count that's on its line or beyond it.
    lower = height_at(accept_line, F64(files))
    upper = height_at(reject_line, F64(files))
    match accept {
      some(errors) => expect lower is some(at) and -blur < at - F64(errors) < 1.0 + blur
      none => expect lower is none or lower is some(at) and at < blur
    }

    match reject {
      some(errors) => expect upper is some(at) and -blur < F64(errors) - at < 1.0 + blur
      none => expect upper is none or upper is some(at) and at > F64(files) - blur
    }
  }
}

test "the printed limits agree with the drawn boundaries at every step" {
  expect_agreement(terms_of(each(varied_terms)), each(1, 2, 19, 150))
}

test "they agree for any terms" (terms: Terms, size: u8) { expect_agreement(terms, 1 + size % 64) }

test "the staircase rises at each error, and points to where acceptance is" {
  panel = Panel(chart(usual_batch("..xx.")), "staircase")
  expect panel.counts("steps") == [[(0, 0), (2, 0), (3, 1), (4, 2), (5, 2)]]
  expect panel.counts("end unfinished") == [[(5, 2)]]
  expect panel.counts("ahead") == [[(5, 2), (82, 2)]]
}

test "the staircase ends at the verdict" {
  svg = chart(usual_batch("xx.x.....x"))
  panel = Panel(svg, "staircase")
  expect panel.counts("steps") == [[(0, 0), (1, 1), (2, 2), (3, 2), (4, 3)]]
  expect panel.counts("end reject") == [[(4, 3)]]
  expect panel.counts("ahead").is_empty()
  expect svg.contains(">Stop and reject: 3 errors in 4 files</text>")
}

test "a far-off maximum is left off the chart, but the review never is" {
  expect Panel(chart(usual_batch("")), "staircase").last_count() == 150
  expect Panel(chart(usual_batch("", 5_000)), "staircase").last_count() == 72
  long_review = usual_batch((".".repeat(22) + "x").repeat(30), 5_000)
  expect long_review.review.outcome == :unfinished(some(34))
  expect Panel(chart(long_review), "staircase").last_count() >= 724
}

test "a chart with no boundary in reach says so" {
  expect chart(usual_batch("", 2)).contains("No results can reach a boundary")
  expect not chart(usual_batch("", 3)).contains("No results can reach a boundary")
}
