import ./helpers { terms_of, varied_terms }
import ./review { Finding, review }
import ./wald { Terms }

fn expect_near(found: Forecast, expected: Forecast) {
  expect found.accepted.is_near(expected.accepted, 1e-12)
  expect found.rejected.is_near(expected.rejected, 1e-12)
  expect found.inconclusive.is_near(expected.inconclusive, 1e-12)
  expect found.mean_files.is_near(expected.mean_files, 1e-9)
  expect found.usual_files == expected.usual_files
}

// Reviews every possible sequence of results, and weighs each by its chance.
fn by_enumeration(plan: Plan, rate: F64) -> Forecast {
  size = plan.max_sample()
  var accepted = 0.0, rejected = 0.0, inconclusive = 0.0, mean_files = 0.0
  var ends_within = List.filled(size + 1, 0.0)
  for bits in 0..(1 << size) {
    results = List.filled_by(size, at => if ((bits >> at) & 1) == 1 {
      Finding.error
    } else {
      Finding.clean
    })

    errors = results.count(finding => finding == :error)
    chance = rate.powi(errors) * (1.0 - rate).powi(size - errors)
    ended = review(plan, results)
    match ended.outcome {
      :accepted => accepted += chance
      :rejected => rejected += chance
      :inconclusive => inconclusive += chance
      :unfinished(_) => panic("the whole sample was given")
    }

    mean_files += chance * F64(ended.checked)
    for files in ended.checked..=size { ends_within[files] += chance }
  }

  usual_files = ends_within.find_where(chance => chance >= 0.9 - 1e-12) else panic("all end")
  Forecast { rate, accepted, rejected, inconclusive, mean_files, usual_files }
}

test "a forecast matches the reviews of every possible batch" {
  plan = Plan(terms_of(each(varied_terms)), each(1, 2, 11))
  for rate in [0.0, 0.03, 0.1, 0.25, 0.5, 0.9, 1.0] {
    expect_near(forecast(plan, rate), by_enumeration(plan, rate))
  }
}

test "it does for any terms" (terms: Terms, rate: u8) {
  plan = Plan(terms, 7)
  expect_near(forecast(plan, F64(rate) / 255.0), by_enumeration(plan, F64(rate) / 255.0))
}

// This plan ends when clean files or errors are two ahead, which is the gambler's ruin.
test "a long plan matches a known closed form" {
  plan = Plan(terms_of("25% 75% 10% 10%"), 100_000)
  expect_near(forecast(plan, 0.25), Forecast {
    rate: 0.25,
    accepted: 0.9,
    rejected: 0.1,
    inconclusive: 0.0,
    mean_files: 3.2,
    usual_files: 6,
  })

  expect_near(forecast(plan, 0.5), Forecast {
    rate: 0.5,
    accepted: 0.5,
    rejected: 0.5,
    inconclusive: 0.0,
    mean_files: 4.0,
    usual_files: 8,
  })
}

test "the chances add up, and the risks are within Wald's bounds" (terms: Terms, size: u8) {
  plan = Plan(terms, 1 + 4 * Int(size))
  good = forecast(plan, terms.acceptable.fraction())
  bad = forecast(plan, terms.unacceptable.fraction())
  for batch in [good, bad] {
    expect (batch.accepted + batch.rejected + batch.inconclusive).is_near(1.0, 1e-12)
  }

  expect good.rejected
    <= terms.reject_risk.fraction() / terms.accept_risk.complement().fraction() + 1e-12
  expect bad.accepted
    <= terms.accept_risk.fraction() / terms.reject_risk.complement().fraction() + 1e-12
  expect bad.accepted <= good.accepted + 1e-12
}
