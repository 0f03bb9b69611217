// Positive fractions of any size, for claims. They aren't reduced, so compare them by `equals`.

pub spec data Fraction { above: Int, below: Int }

pub spec fn Fraction.one() -> Fraction { Fraction { above: 1, below: 1 } }

pub spec fn Fraction.is_positive(self) -> Bool { @above >= 1 and @below >= 1 }

pub spec fn Fraction.equals(self, other: Fraction) -> Bool {
  @above * other.below == other.above * @below
}

pub spec fn Fraction.times(self, other: Fraction) -> Fraction {
  claim if @is_positive() and other.is_positive() { result.is_positive() }

  Fraction { above: @above * other.above, below: @below * other.below }
}

// Returns -1, 0 or 1 as the fraction is below, at or above 1.
pub spec fn Fraction.versus_one(self) -> Int {
  if @above < @below { -1 } else if @above == @below { 0 } else { 1 }
}

// The exponent may be negative. `power` is 1 there, so one side or the other is always 1.
pub spec fn raised(base: Int, exponent: Int) -> Fraction {
  claim if base >= 1 { result.is_positive() }

  Fraction { above: base.power(exponent), below: base.power(-exponent) }
}

pub spec fn ratio_raised(above: Int, below: Int, exponent: Int) -> Fraction {
  raised(above, exponent).times(raised(below, -exponent))
}

pub proof fn times_keeps_equal(a: Fraction, b: Fraction, factor: Fraction) {
  require a.equals(b)
  claim a.times(factor).equals(b.times(factor))
}

pub proof fn equals_compare_alike(a: Fraction, b: Fraction) {
  require a.equals(b), a.is_positive(), b.is_positive()
  claim a.versus_one() == b.versus_one()
}

pub proof fn exponents_add(base: Int, m: Int, n: Int) {
  claim raised(base, m + n).equals(raised(base, m).times(raised(base, n)))

  if m >= 0 and n >= 0 { power_of_sum(base, m, n) }
  if m <= 0 and n <= 0 { power_of_sum(base, -m, -n) }
  if m <= 0 <= m + n { power_of_sum(base, m + n, -m) }
  if n <= 0 <= m + n { power_of_sum(base, m + n, -n) }
  if m + n <= 0 <= m { power_of_sum(base, -(m + n), m) }
  if m + n <= 0 <= n { power_of_sum(base, -(m + n), n) }
}

pub proof fn bases_multiply(a: Int, b: Int, exponent: Int) {
  claim raised(a * b, exponent) == raised(a, exponent).times(raised(b, exponent))

  power_of_product(a, b, exponent)
}

pub proof fn one_raised(exponent: Int) {
  claim raised(1, exponent) == Fraction.one()

  power_of_one(exponent)
}

proof fn power_of_one(exponent: Int) { claim Int(1).power(exponent) == 1 }

// A value that equals its model still does after both are multiplied by the same factor.
pub proof fn keeps_pace(before: Fraction, after: Fraction, model: Fraction, factor: Fraction) {
  require before.is_positive(), factor.is_positive()
  require before.equals(model), after.equals(before.times(factor))
  claim after.equals(model.times(factor))
}
