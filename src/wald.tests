import big { Nat }
import ./helpers { Evidence, lengthy_terms, model_boundary, terms_of, varied_terms }

test "the lines are those in Montgomery's textbook example" {
  wald = Test(terms_of("1% 6% 5% 10%"))
  expect wald.line(:accept).slope.is_near(0.028, 0.0005)
  expect wald.line(:reject).slope == wald.line(:accept).slope
  expect wald.line(:accept).intercept.is_near(-1.22, 0.005)
  expect wald.line(:reject).intercept.is_near(1.57, 0.005)
}

test "a count that's exactly on a line has reached it" {
  expect Test(terms_of("10% 30% 10% 10%")).boundary_at(2, 2) == :reject
  expect Test(terms_of("10% 30% 9.999999% 10%")).boundary_at(2, 2) is none
  expect Test(terms_of("20% 60% 20% 20%")).boundary_at(2, 0) == :accept
  expect Test(terms_of("20% 60% 20% 19.999999%")).boundary_at(2, 0) is none
}

test "ties are still exact after a trillion files" {
  wald = Test(terms_of("25% 75% 10% 10%"))
  half = 500_000_000_000
  expect wald.boundary_at(2 * half, half - 1) == :accept
  expect wald.boundary_at(2 * half, half) is none
  expect wald.boundary_at(2 * half, half + 1) == :reject

  // These miss the lines by less than a float can tell at that size.
  stricter = Test(terms_of("25% 75% 9.999999% 9.999999%"))
  expect stricter.boundary_at(2 * half, half + each(-1, 1)) is none
}

fn expect_model_boundaries(terms: Terms, files: Int) {
  wald = Test(terms)
  for errors in 0..=files {
    expect wald.boundary_at(files, errors) == model_boundary(terms, files, errors)
  }
}

test "every small count's boundary agrees with exact fractions" {
  terms = terms_of(each(varied_terms))
  for files in 0..=40 { expect_model_boundaries(terms, files) }
}

test "a count's boundary agrees with exact fractions for any terms" (terms: Terms, files: u8) {
  expect_model_boundaries(terms, files % 64)
}

// Returns fractions of Parts that close in on `top / bottom` from each side in turn. They're the
// convergents of its continued fraction, and the last is often within a float's rounding of it.
fn closest_fractions(take top: Nat, take bottom: Nat) -> List<(Parts, Parts)> {
  var found = List<(Parts, Parts)>(), earlier = (0, 1), latest = (1, 0)
  while top.div_rem(bottom) is some(division) and division.quotient.bit_length() <= 32 {
    times = Int(division.quotient.to_u64() else panic("it has 32 bits"))
    (above, below) = (times * latest.0 + earlier.0, times * latest.1 + earlier.1)
    if below >= whole { break }
    if 0 < above < below { found.push((above, below)) }
    (earlier, latest) = (latest, (above, below))
    (top, bottom) = (bottom, division.remainder)
  }

  found
}

expect closest_fractions(Nat.from_u64(113), Nat.from_u64(355)) == [(1, 3), (7, 22), (113, 355)]

// Returns terms with the same rates, whose risks put a line as near as can be to the count.
fn near_misses(evidence: Evidence) -> List<Terms> {
  if evidence.bad.compare(evidence.good) < 0 {
    return closest_fractions(evidence.bad, evidence.good).map(((above, below)) => {
      with_risks(evidence.terms, reject_risk: whole - below, accept_risk: above)
    })
  }

  closest_fractions(evidence.good, evidence.bad).map(((above, below)) => {
    with_risks(evidence.terms, reject_risk: above, accept_risk: whole - below)
  })
}

fn with_risks(terms: Terms, reject_risk: Parts, accept_risk: Parts) -> Terms {
  Terms {
    ..terms,
    reject_risk: Percent { parts: reject_risk },
    accept_risk: Percent { parts: accept_risk },
  }
}

// Terms that are picked blindly never come near enough to a line for rounding to matter.
fn expect_near_misses(rates: Terms, files: Int) {
  middle = (Test(rates).line(:accept).slope * F64(files)).to_int_clamped(0, files - 1)
  for errors in [middle, middle + 1] {
    evidence = Evidence(rates, files, errors)
    for terms in near_misses(evidence) {
      expect Test(terms).boundary_at(files, errors) == Evidence { ..evidence, terms }.boundary()
    }
  }
}

test "a count that only just misses a line is on the right side of it" {
  rates = terms_of(each(varied_terms + lengthy_terms))
  for files in 1..3_000 by 97 { expect_near_misses(rates, files) }
}

test "a near miss is on the right side of its line at any rates" (rates: Terms, files: u8) {
  expect_near_misses(rates, 1 + Int(files))
}
