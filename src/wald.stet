// Wald's sequential probability ratio test.
//
// The *likelihood ratio* says how much likelier the results are at the unacceptable rate than at
// the acceptable one. Each error multiplies it by one factor, and each clean file divides it by
// another. The test accepts when it falls to one threshold, and rejects when it rises to another.
import big { Nat }
import ./percent { Parts, Percent, whole }

pub data Terms {
  acceptable: Percent,
  unacceptable: Percent,
  reject_risk: Percent,  // Of rejecting a batch at the acceptable rate. This is Wald's alpha.
  accept_risk: Percent,  // Of accepting a batch at the unacceptable rate. This is Wald's beta.
} where acceptable.parts < unacceptable.parts, reject_risk.parts + accept_risk.parts < whole

pub type Boundary = accept | reject

// A fraction above 1.
type Factor { above: Parts, below: Parts, logarithm: F64 }

fn Factor.new(above: Percent, below: Percent) -> Factor {
  require above.parts > below.parts

  // Unlike ln, log1p keeps its precision when the two are close.
  logarithm = (F64(above.parts - below.parts) / F64(below.parts)).log1p()
  Factor { above: above.parts, below: below.parts, logarithm }
}

pub type Test {
  per_error: Factor,
  per_clean: Factor,
  to_accept: Factor,  // The likelihood ratio has to fall by this much.
  to_reject: Factor,  // It has to rise by this much.
}

pub fn Test.new(terms: Terms) -> Test {
  Test {
    per_error: Factor(terms.unacceptable, terms.acceptable),
    per_clean: Factor(terms.acceptable.complement(), terms.unacceptable.complement()),
    to_accept: Factor(terms.reject_risk.complement(), terms.accept_risk),
    to_reject: Factor(terms.accept_risk.complement(), terms.reject_risk),
  }
}

// Returns the boundary that `errors` errors in `files` files are on or beyond. It's exact.
pub fn Test.boundary_at(self, files: Int, errors: Int) -> Boundary? {
  rise = Power { factor: @per_error, exponent: errors }
  fall = Power { factor: @per_clean, exponent: errors - files }
  if compare_with_one([rise, fall, Power { factor: @to_accept, exponent: 1 }]) <= 0 {
    :accept
  } else if compare_with_one([rise, fall, Power { factor: @to_reject, exponent: -1 }]) >= 0 {
    :reject
  } else {
    none
  }
}

// A boundary as a straight line of errors against files checked.
pub data Line { slope: F64, intercept: F64 }

pub fn Line.at(self, files: F64) -> F64 { @slope * files + @intercept }

// This is for drawing. It's rounded, so only `boundary_at` can tell whether a count is on it.
pub fn Test.line(self, boundary: Boundary) -> Line {
  scale = @per_error.logarithm + @per_clean.logarithm
  threshold = match boundary {
    :accept => -@to_accept.logarithm
    :reject => @to_reject.logarithm
  }

  Line { slope: @per_clean.logarithm / scale, intercept: threshold / scale }
}

type Power { factor: Factor, exponent: Int }

// Rounding moves a sum of three logarithms by under 4 epsilons of their sizes. This allows 16.
const rounding_allowance = 16.0 * F64.epsilon()

// Returns -1, 0 or 1 as the product of the powers is below, at or above 1.
fn compare_with_one(powers: [Power]) -> Int {
  var sum = 0.0, size = 0.0
  for power in powers {
    logarithm = F64(power.exponent) * power.factor.logarithm
    sum += logarithm
    size += logarithm.abs()
  }

  if sum.abs() <= size * rounding_allowance { return compare_exactly(powers) }
  if sum < 0.0 { -1 } else { 1 }
}

// Common primes are canceled first. Some plans land on a boundary at every other file, and
// multiplying those ties out in full would take longer with each one.
fn compare_exactly(powers: [Power]) -> Int {
  var exponents = Map<Int, Int>()
  for power in powers {
    for prime in prime_factors(power.factor.above) {
      exponents.get_or_insert(prime, 0) += power.exponent
    }

    for prime in prime_factors(power.factor.below) {
      exponents.get_or_insert(prime, 0) -= power.exponent
    }
  }

  var above = Nat.from_u64(1), below = Nat.from_u64(1)
  for prime, exponent in exponents {
    product = Nat.from_u64(u64(prime)).pow(exponent.abs())
    if exponent > 0 { above = above.mul(product) } else { below = below.mul(product) }
  }

  above.compare(below)
}

// Lists each prime as many times as it divides the number.
fn prime_factors(number: Parts) -> List<Int> {
  var primes = List<Int>(), rest: Int = number, divisor = 2
  while divisor * divisor <= rest {
    if rest % divisor == 0 {
      primes.push(divisor)
      rest /= divisor
    } else {
      divisor += 1
    }
  }

  if rest > 1 { primes.push(rest) }
  primes
}
