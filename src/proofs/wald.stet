// Facts about Wald's test, in exact whole numbers.
part of wald

// The three powers that the code compares with 1 are Wald's two inequalities.
proof fn ratio_is_walds(wald: Test, files: Int, errors: Int) {
  require 0 <= errors <= files <= Int.max_value()
  claim wald.terms.accepts(files, errors)
    == (product_of(wald.ratio_to(:accept, files, errors)).versus_one() <= 0)
  claim wald.terms.rejects(files, errors)
    == (product_of(wald.ratio_to(:reject, files, errors)).versus_one() >= 0)

  good = likelihood(wald.terms.acceptable, files, errors)
  bad = likelihood(wald.terms.unacceptable, files, errors)
  (lower, upper) = (wald.ratio_to(:accept, files, errors), wald.ratio_to(:reject, files, errors))
  prove lower[0].value().times(lower[1].value()) == Fraction { above: bad, below: good }
  prove lower[2].value() == Fraction { above: wald.to_accept.above, below: wald.to_accept.below }
  prove upper[2].value() == Fraction { above: wald.to_reject.below, below: wald.to_reject.above }
}

// The risks add up to under 100%, so one threshold is below 1 and the other is above it.
proof fn never_both(terms: Terms, files: Int, errors: Int) {
  claim not (terms.accepts(files, errors) and terms.rejects(files, errors))

  bad = likelihood(terms.unacceptable, files, errors)
  (alpha, beta) = (terms.reject_risk.parts, terms.accept_risk.parts)
  scaling_keeps_order(beta, whole - alpha, bad)
}

// A clean file lowers the likelihood ratio, and an error raises it.
pub proof fn one_more_file(terms: Terms, files: Int, errors: Int) {
  require 0 <= errors <= files
  claim if terms.accepts(files, errors) { terms.accepts(files + 1, errors) }
  claim if terms.rejects(files + 1, errors) { terms.rejects(files, errors) }
  claim if terms.accepts(files + 1, errors + 1) { terms.accepts(files, errors) }
  claim if terms.rejects(files, errors) { terms.rejects(files + 1, errors + 1) }

  good = likelihood(terms.acceptable, files, errors)
  bad = likelihood(terms.unacceptable, files, errors)
  (alpha, beta) = (terms.reject_risk.parts, terms.accept_risk.parts)
  (low, high) = (terms.acceptable.parts, terms.unacceptable.parts)
  next_likelihood(terms.acceptable, files, errors)
  next_likelihood(terms.unacceptable, files, errors)

  // A clean file multiplies `bad` by less than it does `good`.
  smaller_factors(bad * (whole - alpha), good * beta, whole - high, whole - low)
  smaller_factors(bad * alpha, good * (whole - beta), whole - high, whole - low)

  // An error multiplies it by more, so it leads away from accepting,
  smaller_factors(good * beta, bad * (whole - alpha), low, high)

  // and toward rejecting.
  smaller_factors(good * (whole - beta), bad * alpha, low, high)
}

proof fn next_likelihood(rate: Percent, files: Int, errors: Int) {
  require 0 <= errors <= files
  claim likelihood(rate, files + 1, errors)
    == likelihood(rate, files, errors) * (whole - rate.parts)
  claim likelihood(rate, files + 1, errors + 1) == likelihood(rate, files, errors) * rate.parts
}

proof fn smaller_factors(a: Int, b: Int, small: Int, large: Int) {
  require 0 < a, 0 < small < large
  claim if a <= b { a * small < b * large }
}
