import ./helpers { closed_plan, closed_plans, lengthy_terms, likely_terms, terms_of, varied_terms }
import ./review { Finding, Outcome, review }
import ./wald { Terms }

fn expect_near(found: Forecast, expected: Forecast) {
  expect found.accepted.is_near(expected.accepted, 1e-12)
  expect found.rejected.is_near(expected.rejected, 1e-12)
  expect found.inconclusive.is_near(expected.inconclusive, 1e-12)
  expect found.mean_files.is_near(expected.mean_files, 1e-9)
  expect found.usual_files == expected.usual_files
}

// Reviews every possible sequence of results, and weighs each by its chance.
fn by_enumeration(plan: Plan, rate: F64) -> Forecast {
  size = plan.max_sample()
  var accepted = 0.0, rejected = 0.0, inconclusive = 0.0, mean_files = 0.0
  var ends_within = List.filled(size + 1, 0.0)
  for bits in 0..(1 << size) {
    results = List.filled_by(size, at => if ((bits >> at) & 1) == 1 {
      Finding.error
    } else {
      Finding.clean
    })

    errors = results.count(finding => finding == :error)
    chance = rate.powi(errors) * (1.0 - rate).powi(size - errors)
    ended = review(plan, results)
    match ended.outcome {
      :accepted => accepted += chance
      :rejected => rejected += chance
      :inconclusive => inconclusive += chance
      :unfinished(_) => panic("the whole sample was given")
    }

    mean_files += chance * F64(ended.checked)
    for files in ended.checked..=size { ends_within[files] += chance }
  }

  usual_files = ends_within.find_where(chance => chance >= 0.9 - 1e-12) else panic("all end")
  Forecast { rate, accepted, rejected, inconclusive, mean_files, usual_files }
}

test "a forecast matches the reviews of every possible batch" {
  plan = Plan(terms_of(each(varied_terms)), each(1, 2, 11))
  for rate in [0.0, 0.03, 0.1, 0.25, 0.5, 0.9, 1.0] {
    expect_near(forecast(plan, rate), by_enumeration(plan, rate))
  }
}

test "a forecast for any terms matches the reviews of every possible batch" (
  terms: Terms,
  rate: u8,
) {
  plan = Plan(terms, 7)
  expect_near(forecast(plan, F64(rate) / 255.0), by_enumeration(plan, F64(rate) / 255.0))
}

// Returns the mean score of reviews that are cut off after `last` files. The program carries
// chances forward from the first file, so this works back from the last, and drops none.
fn mean_score(plan: Plan, rate: F64, last: Int, score: fn(Outcome, Int) -> F64) -> F64 {
  var by_errors = List.filled(last + 2, 0.0)
  for files in reverse 0..last + 1 {
    limits = plan.limits[files]
    for errors in max(limits.accept, 0)..=limits.reject {
      by_errors[errors] = if errors == limits.accept {
        score(:accepted, files)
      } else if errors == limits.reject {
        score(:rejected, files)
      } else if files == last {
        score(:inconclusive, files)
      } else {
        (1.0 - rate) * by_errors[errors] + rate * by_errors[errors + 1]
      }
    }
  }

  by_errors[0]
}

fn chance_of(wanted: Outcome, plan: Plan, rate: F64, last: Int) -> F64 {
  mean_score(plan, rate, last, (outcome, _) => if outcome == wanted { 1.0 } else { 0.0 })
}

fn by_working_back(plan: Plan, rate: F64) -> Forecast {
  size = plan.max_sample()
  Forecast {
    rate,
    accepted: chance_of(:accepted, plan, rate, size),
    rejected: chance_of(:rejected, plan, rate, size),
    inconclusive: chance_of(:inconclusive, plan, rate, size),
    mean_files: mean_score(plan, rate, size, (_, files) => F64(files)),
    usual_files: List
      .filled_by(size, files => files)
      .partition_point(files => chance_of(:inconclusive, plan, rate, files) > 0.1 + 1e-12),
  }
}

test "a forecast for thousands of files matches one that's worked backward" {
  plan = Plan(terms_of(each(varied_terms + lengthy_terms)), each(12, 300, 2_000))
  given = [plan.terms.acceptable.fraction(), plan.terms.unacceptable.fraction()]
  rate = each(0.0, given[0], plan.line(:accept).slope, given[1], 1.0)
  expect_near(forecast(plan, rate), by_working_back(plan, rate))
}

test "a likely plan's forecast matches one that's worked backward, at any rate up to 10%" (
  seed: u64,
  size: u8,
  part: u8,
) {
  plan = Plan(likely_terms(seed), 200 + 7 * Int(size))
  rate = 0.1 * F64(part) / 255.0
  expect_near(forecast(plan, rate), by_working_back(plan, rate))
}

test "a closed plan's forecast matches every possible batch, and leaves none without a verdict" {
  for plan in closed_plans(Plan(terms_of(each(varied_terms)), each(1, 2, 9))) {
    for rate in [0.0, 0.03, 0.5, 0.9, 1.0] {
      expect_near(forecast(plan, rate), by_enumeration(plan, rate))
      expect forecast(plan, rate).inconclusive == 0.0
    }
  }
}

test "a long closed plan's forecast matches one that's worked backward" (
  seed: u64,
  size: u8,
  choice: u8,
) {
  plan = closed_plan(Plan(likely_terms(seed), 20 + 3 * Int(size)), choice)
  rate = plan.line(:accept).slope
  expect_near(forecast(plan, rate), by_working_back(plan, rate))
}

// A separate program worked these out from the terms alone, by counting paths in exact fractions.
test "long plans' forecasts match exact figures" {
  expect_near(forecast(Plan(terms_of("0.5% 1% 5% 10%"), 3_000), 0.005), Forecast {
    rate: 0.005,
    accepted: 0.90275893997687,
    rejected: 0.03686746268685,
    inconclusive: 0.06037359733627,
    mean_files: 1260.6419468378,
    usual_files: 2_526,
  })

  expect_near(forecast(Plan(terms_of("47% 52% 1% 2%"), 2_000), 0.49), Forecast {
    rate: 0.49,
    accepted: 0.52975234542867,
    rejected: 0.17681352011225,
    inconclusive: 0.29343413445908,
    mean_files: 1277.5749169129,
    usual_files: 2_000,
  })
}

// This plan ends when clean files or errors are two ahead, which is the gambler's ruin.
test "a long plan's forecast matches a known closed form" {
  plan = Plan(terms_of("25% 75% 10% 10%"), 100_000)
  expect_near(forecast(plan, 0.25), Forecast {
    rate: 0.25,
    accepted: 0.9,
    rejected: 0.1,
    inconclusive: 0.0,
    mean_files: 3.2,
    usual_files: 6,
  })

  expect_near(forecast(plan, 0.5), Forecast {
    rate: 0.5,
    accepted: 0.5,
    rejected: 0.5,
    inconclusive: 0.0,
    mean_files: 4.0,
    usual_files: 8,
  })
}

test "the chances add up, and the risks are within Wald's bounds" (terms: Terms, size: u8) {
  plan = Plan(terms, 1 + 4 * Int(size))
  good = forecast(plan, terms.acceptable.fraction())
  bad = forecast(plan, terms.unacceptable.fraction())
  for batch in [good, bad] {
    expect (batch.accepted + batch.rejected + batch.inconclusive).is_near(1.0, 1e-12)
  }

  expect good.rejected
    <= terms.reject_risk.fraction() / terms.accept_risk.complement().fraction() + 1e-12
  expect bad.accepted
    <= terms.accept_risk.fraction() / terms.reject_risk.complement().fraction() + 1e-12
  expect bad.accepted <= good.accepted + 1e-12
}
