import ./helpers { Evidence, lengthy_terms, likely_terms, model_boundary, terms_of, varied_terms }
import ./spans { LimitSpan, limit_spans }

test "the limits are those in Montgomery's textbook example" {
  plan = Plan(terms_of("1% 6% 5% 10%"), 46)
  expect limit_spans(46, files => plan.limit(:accept, files))
    == [LimitSpan { first: 1, last: 43, value: none }, LimitSpan { first: 44, last: 46, value: 0 }]
  expect plan.limit(:reject, 1) is none
  expect plan.limit(:reject, 2) == 2
  expect plan.limit(:reject, 45) == 3
}

fn expect_model_limits(terms: Terms, max_sample: Int) {
  plan = Plan(terms, max_sample)
  for files in 0..=max_sample {
    var accepted = List<Int>(), rejected = List<Int>()
    for errors in 0..=files {
      boundary = model_boundary(terms, files, errors)
      if boundary == :accept { accepted.push(errors) }
      if boundary == :reject { rejected.push(errors) }
    }

    expect plan.limit(:accept, files) == accepted.max()
    expect plan.limit(:reject, files) == rejected.min()
  }
}

test "the limits are the most errors that accept and the fewest that reject" {
  expect_model_limits(terms_of(each(varied_terms)), 80)
}

test "any terms give the model's limits" (terms: Terms) { expect_model_limits(terms, 16) }

// Trying every count would be too slow for a long plan. So this follows the count at a limit, and
// the one just short of it, through every row of the table.
fn expect_model_edge(terms: Terms, max_sample: Int, boundary: Boundary) {
  plan = Plan(terms, max_sample)
  var reached = Evidence(terms, 0, 0), short = Evidence(terms, 0, 0)
  for files in 0..=max_sample {
    limit = plan.limit(boundary, files)
    if limit is some(errors) {
      reached.move_to(files, errors)
      expect reached.boundary() == boundary
    }

    short.move_to(files, match boundary {
      :accept => (limit else -1) + 1
      :reject => (limit else (files + 1)) - 1
    })

    expect short.boundary() != boundary
  }
}

test "every row of limits is the model's, for thousands of files" {
  expect_model_edge(terms_of(each(varied_terms + lengthy_terms)), 5_000, each(Boundary.all))
}

test "every row of a likely plan is the model's" (seed: u64) {
  for boundary in Boundary.all { expect_model_edge(likely_terms(seed), 1_000, boundary) }
}

test "the closing numbers run from Wald's accept limit to just below his reject limit" {
  plan = Plan(terms_of("2% 8% 5% 10%"), 150)
  expect plan.closing_numbers(150) == ClosingNumbers { least: 4, most: 8 }
  expect plan.closing_numbers(35) == ClosingNumbers { least: 0, most: 3 }
  expect plan.closing_numbers(3) == ClosingNumbers { least: 0, most: 2 }
  expect plan.closing_numbers(2) == ClosingNumbers { least: 0, most: 1 }
  expect plan.closing_numbers(1) == ClosingNumbers { least: 0, most: 0 }
}
