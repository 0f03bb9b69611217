// Wald's sequential probability ratio test.
//
// The *likelihood ratio* says how much likelier the results are at the unacceptable rate than at
// the acceptable one. Each error multiplies it by one factor, and each clean file divides it by
// another. The test accepts when it falls to one threshold, and rejects when it rises to another.
import ./factored { Factored }
import ./percent { Parts, Percent, whole }
import ./proofs/fraction { Fraction, ratio_raised }

part proofs/wald

pub data Terms {
  acceptable: Percent,
  unacceptable: Percent,
  reject_risk: Percent,  // Of rejecting a batch at the acceptable rate. This is Wald's alpha.
  accept_risk: Percent,  // Of accepting a batch at the unacceptable rate. This is Wald's beta.
} where acceptable.parts < unacceptable.parts, reject_risk.parts + accept_risk.parts < whole

pub type Boundary = accept | reject

// The chance of one sequence of results, times `whole` for each file.
spec fn likelihood(rate: Percent, files: Int, errors: Int) -> Int {
  claim result >= 1

  rate.parts.power(errors) * (whole - rate.parts).power(files - errors)
}

// Wald accepts if the likelihood ratio is at most beta / (1 - alpha).
pub spec fn Terms.accepts(self, files: Int, errors: Int) -> Bool {
  opaque
  likelihood(@unacceptable, files, errors) * (whole - @reject_risk.parts)
    <= likelihood(@acceptable, files, errors) * @accept_risk.parts
}

// He rejects if it's at least (1 - beta) / alpha.
pub spec fn Terms.rejects(self, files: Int, errors: Int) -> Bool {
  opaque
  likelihood(@unacceptable, files, errors) * @reject_risk.parts
    >= likelihood(@acceptable, files, errors) * (whole - @accept_risk.parts)
}

// A fraction above 1.
type Factor { above: Parts, below: Parts, logarithm: F64 }

fn Factor.new(above: Percent, below: Percent) -> Factor {
  require above.parts > below.parts

  // Unlike ln, log1p keeps its precision when the two are close.
  logarithm = (F64(above.parts - below.parts) / F64(below.parts)).log1p()
  Factor { above: above.parts, below: below.parts, logarithm }
}

spec fn Factor.is_ratio(self, above: Int, below: Int) -> Bool {
  @above == above and @below == below
}

pub type Test {
  pub readonly terms: Terms,
  per_error: Factor,
  per_clean: Factor,
  to_accept: Factor,  // The likelihood ratio has to fall by this much.
  to_reject: Factor,  // It has to rise by this much.
}
  claim @per_error.is_ratio(@terms.unacceptable.parts, @terms.acceptable.parts)
    and @per_clean.is_ratio(whole - @terms.acceptable.parts, whole - @terms.unacceptable.parts)
    and @to_accept.is_ratio(whole - @terms.reject_risk.parts, @terms.accept_risk.parts)
    and @to_reject.is_ratio(whole - @terms.accept_risk.parts, @terms.reject_risk.parts)

pub fn Test.new(terms: Terms) -> Test {
  claim result.terms == terms

  Test {
    terms,
    per_error: Factor(terms.unacceptable, terms.acceptable),
    per_clean: Factor(terms.acceptable.complement(), terms.unacceptable.complement()),
    to_accept: Factor(terms.reject_risk.complement(), terms.accept_risk),
    to_reject: Factor(terms.accept_risk.complement(), terms.reject_risk),
  }
}

// Returns the boundary that `errors` errors in `files` files are on or beyond. It's exact.
pub fn Test.boundary_at(self, files: Int, errors: Int) -> Boundary? {
  claim if 0 <= errors <= files and @rounds_safely_at(files, errors) {
    (result == :accept) == @terms.accepts(files, errors)
      and (result == :reject) == @terms.rejects(files, errors)
  } by {
    ratio_is_walds(self, files, errors)
    never_both(@terms, files, errors)
  }

  if compare_with_one(@ratio_to(:accept, files, errors)) <= 0 {
    :accept
  } else if compare_with_one(@ratio_to(:reject, files, errors)) >= 0 {
    :reject
  } else {
    none
  }
}

// Returns the likelihood ratio, divided by the boundary's threshold.
fn Test.ratio_to(self, boundary: Boundary, files: Int, errors: Int) -> [Power; 3] {
  require 0 <= errors <= files
  claim never panics

  threshold = match boundary {
    :accept => Power { factor: @to_accept, exponent: 1 }
    :reject => Power { factor: @to_reject, exponent: -1 }
  }

  rise = Power { factor: @per_error, exponent: errors }
  fall = Power { factor: @per_clean, exponent: errors - files }
  [rise, fall, threshold]
}

// This is all that the proofs about the limits suppose: where `compare_roughly` gives an answer,
// it's the right one. The prover can't follow a logarithm, so that's only tested.
pub spec fn Test.rounds_safely_at(self, files: Int, errors: Int) -> Bool {
  opaque
  if not 0 <= errors <= files <= Int.max_value() { return true }
  is_never_misjudged(@ratio_to(:accept, files, errors))
    and is_never_misjudged(@ratio_to(:reject, files, errors))
}

spec fn is_never_misjudged(powers: [Power; 3]) -> Bool {
  compare_roughly(powers) is none or compare_roughly(powers) == product_of(powers).versus_one()
}

// A boundary as a straight line of errors against files checked.
pub data Line { slope: F64, intercept: F64 }

pub fn Line.at(self, files: F64) -> F64 { @slope * files + @intercept }

// This is for drawing. It's rounded, so only `boundary_at` can tell whether a count is on it.
pub fn Test.line(self, boundary: Boundary) -> Line {
  scale = @per_error.logarithm + @per_clean.logarithm
  threshold = match boundary {
    :accept => -@to_accept.logarithm
    :reject => @to_reject.logarithm
  }

  Line { slope: @per_clean.logarithm / scale, intercept: threshold / scale }
}

type Power { factor: Factor, exponent: Int }

spec fn Power.value(self) -> Fraction { ratio_raised(@factor.above, @factor.below, @exponent) }

spec fn product_of(powers: [Power]) -> Fraction {
  claim result.is_positive()

  last = powers.last() else return Fraction.one()
  product_of(powers[..powers.size - 1]).times(last.value())
}

// Rounding moves a sum of three logarithms by under 4 epsilons of their sizes. This allows 16.
const rounding_allowance = 16.0 * F64.epsilon()

// Returns -1, 0 or 1 as the product of the powers is below, at or above 1.
fn compare_with_one(powers: [Power]) -> Int { compare_roughly(powers) else compare_exactly(powers) }

// Adds up logarithms, and returns none if it's too close to call.
fn compare_roughly(powers: [Power]) -> Int? {
  var sum = 0.0, size = 0.0
  for power in powers {
    logarithm = F64(power.exponent) * power.factor.logarithm
    sum += logarithm
    size += logarithm.abs()
  }

  if sum.abs() <= size * rounding_allowance { return none }
  if sum < 0.0 { -1 } else { 1 }
}

// Common primes are canceled first. Some plans land on a boundary at every other file, and
// multiplying those ties out in full would take longer with each one.
fn compare_exactly(powers: [Power]) -> Int {
  claim result == product_of(powers).versus_one()

  var product = Factored.one()
  for at, power in powers {
    invariant product.value().equals(product_of(powers[..at]))

    spec before = product.value()
    product.multiply(power.factor.above, power.factor.below, power.exponent)
    proof fraction.keeps_pace(before, product.value(), product_of(powers[..at]), power.value())
  }

  proof fraction.equals_compare_alike(product.value(), product_of(powers))
  product.versus_one()
}
