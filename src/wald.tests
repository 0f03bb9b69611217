import ./helpers { model_boundary, terms_of, varied_terms }

expect prime_factors(1).is_empty()
expect prime_factors(360) == [2, 2, 2, 3, 3, 5]
expect prime_factors(99_999_989) == [99_999_989]

test "the lines are those in Montgomery's textbook example" {
  wald = Test(terms_of("1% 6% 5% 10%"))
  expect wald.line(:accept).slope.is_near(0.028, 0.0005)
  expect wald.line(:reject).slope == wald.line(:accept).slope
  expect wald.line(:accept).intercept.is_near(-1.22, 0.005)
  expect wald.line(:reject).intercept.is_near(1.57, 0.005)
}

test "a count that's exactly on a line has reached it" {
  expect Test(terms_of("10% 30% 10% 10%")).boundary_at(2, 2) == :reject
  expect Test(terms_of("10% 30% 9.999999% 10%")).boundary_at(2, 2) is none
  expect Test(terms_of("20% 60% 20% 20%")).boundary_at(2, 0) == :accept
  expect Test(terms_of("20% 60% 20% 19.999999%")).boundary_at(2, 0) is none
}

test "ties are still exact after a trillion files" {
  wald = Test(terms_of("25% 75% 10% 10%"))
  half = 500_000_000_000
  expect wald.boundary_at(2 * half, half - 1) == :accept
  expect wald.boundary_at(2 * half, half) is none
  expect wald.boundary_at(2 * half, half + 1) == :reject

  // These miss the lines by less than a float can tell at that size.
  stricter = Test(terms_of("25% 75% 9.999999% 9.999999%"))
  expect stricter.boundary_at(2 * half, half + each(-1, 1)) is none
}

fn expect_model_boundaries(terms: Terms, files: Int) {
  wald = Test(terms)
  for errors in 0..=files {
    expect wald.boundary_at(files, errors) == model_boundary(terms, files, errors)
  }
}

test "every small count agrees with exact fractions" {
  terms = terms_of(each(varied_terms))
  for files in 0..=40 { expect_model_boundaries(terms, files) }
}

test "any terms agree with exact fractions" (terms: Terms, files: u8) {
  expect_model_boundaries(terms, files % 64)
}
