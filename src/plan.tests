import ./helpers { model_boundary, terms_of, varied_terms }

test "the limits are those in Montgomery's textbook example" {
  plan = Plan(terms_of("1% 6% 5% 10%"), 46)
  expect stretches(46, files => plan.limit(:accept, files))
    == [Stretch { first: 1, last: 43, value: none }, Stretch { first: 44, last: 46, value: 0 }]
  expect plan.limit(:reject, 1) is none
  expect plan.limit(:reject, 2) == 2
  expect plan.limit(:reject, 45) == 3
}

fn expect_model_limits(terms: Terms, max_sample: Int) {
  plan = Plan(terms, max_sample)
  for files in 0..=max_sample {
    var accepted = List<Int>(), rejected = List<Int>()
    for errors in 0..=files {
      boundary = model_boundary(terms, files, errors)
      if boundary == :accept { accepted.push(errors) }
      if boundary == :reject { rejected.push(errors) }
    }

    expect plan.limit(:accept, files) == accepted.max()
    expect plan.limit(:reject, files) == rejected.min()
  }
}

test "the limits are the most errors that accept and the fewest that reject" {
  expect_model_limits(terms_of(each(varied_terms)), 80)
}

test "any terms give the model's limits" (terms: Terms) { expect_model_limits(terms, 16) }
