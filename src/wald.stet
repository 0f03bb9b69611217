// Wald's sequential probability ratio test.
//
// The *likelihood ratio* says how much likelier the results are at the unacceptable rate than at
// the acceptable one. Each error multiplies it by one factor, and each clean file divides it by
// another. The test accepts when it falls to one threshold, and rejects when it rises to another.
import ./factored { Factored }
import ./percent { Parts, Percent, whole }
import ./proofs/fraction { Fraction, ratio_raised }

pub data Terms {
  acceptable: Percent,
  unacceptable: Percent,
  reject_risk: Percent,  // Of rejecting a batch at the acceptable rate. This is Wald's alpha.
  accept_risk: Percent,  // Of accepting a batch at the unacceptable rate. This is Wald's beta.
} where acceptable.parts < unacceptable.parts, reject_risk.parts + accept_risk.parts < whole

pub type Boundary = accept | reject

// A fraction above 1.
type Factor { above: Parts, below: Parts, logarithm: F64 }

fn Factor.new(above: Percent, below: Percent) -> Factor {
  require above.parts > below.parts

  // Unlike ln, log1p keeps its precision when the two are close.
  logarithm = (F64(above.parts - below.parts) / F64(below.parts)).log1p()
  Factor { above: above.parts, below: below.parts, logarithm }
}

pub type Test {
  per_error: Factor,
  per_clean: Factor,
  to_accept: Factor,  // The likelihood ratio has to fall by this much.
  to_reject: Factor,  // It has to rise by this much.
}

pub fn Test.new(terms: Terms) -> Test {
  Test {
    per_error: Factor(terms.unacceptable, terms.acceptable),
    per_clean: Factor(terms.acceptable.complement(), terms.unacceptable.complement()),
    to_accept: Factor(terms.reject_risk.complement(), terms.accept_risk),
    to_reject: Factor(terms.accept_risk.complement(), terms.reject_risk),
  }
}

// Returns the boundary that `errors` errors in `files` files are on or beyond. It's exact.
pub fn Test.boundary_at(self, files: Int, errors: Int) -> Boundary? {
  rise = Power { factor: @per_error, exponent: errors }
  fall = Power { factor: @per_clean, exponent: errors - files }
  if compare_with_one([rise, fall, Power { factor: @to_accept, exponent: 1 }]) <= 0 {
    :accept
  } else if compare_with_one([rise, fall, Power { factor: @to_reject, exponent: -1 }]) >= 0 {
    :reject
  } else {
    none
  }
}

// A boundary as a straight line of errors against files checked.
pub data Line { slope: F64, intercept: F64 }

pub fn Line.at(self, files: F64) -> F64 { @slope * files + @intercept }

// This is for drawing. It's rounded, so only `boundary_at` can tell whether a count is on it.
pub fn Test.line(self, boundary: Boundary) -> Line {
  scale = @per_error.logarithm + @per_clean.logarithm
  threshold = match boundary {
    :accept => -@to_accept.logarithm
    :reject => @to_reject.logarithm
  }

  Line { slope: @per_clean.logarithm / scale, intercept: threshold / scale }
}

type Power { factor: Factor, exponent: Int }

spec fn Power.value(self) -> Fraction { ratio_raised(@factor.above, @factor.below, @exponent) }

spec fn product_of(powers: [Power]) -> Fraction {
  claim result.is_positive()

  last = powers.last() else return Fraction.one()
  product_of(powers[..powers.size - 1]).times(last.value())
}

// Rounding moves a sum of three logarithms by under 4 epsilons of their sizes. This allows 16.
const rounding_allowance = 16.0 * F64.epsilon()

// Returns -1, 0 or 1 as the product of the powers is below, at or above 1.
fn compare_with_one(powers: [Power]) -> Int {
  var sum = 0.0, size = 0.0
  for power in powers {
    logarithm = F64(power.exponent) * power.factor.logarithm
    sum += logarithm
    size += logarithm.abs()
  }

  if sum.abs() <= size * rounding_allowance { return compare_exactly(powers) }
  if sum < 0.0 { -1 } else { 1 }
}

// Common primes are canceled first. Some plans land on a boundary at every other file, and
// multiplying those ties out in full would take longer with each one.
fn compare_exactly(powers: [Power]) -> Int {
  claim result == product_of(powers).versus_one()

  var product = Factored.one()
  for at, power in powers {
    invariant product.value().equals(product_of(powers[..at]))

    spec before = product.value()
    product.multiply(power.factor.above, power.factor.below, power.exponent)
    proof fraction.keeps_pace(before, product.value(), product_of(powers[..at]), power.value())
  }

  proof fraction.equals_compare_alike(product.value(), product_of(powers))
  product.versus_one()
}
