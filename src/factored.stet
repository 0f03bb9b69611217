// A fraction that's kept as the exponent of each of its primes, so that common ones cancel.
import big { Nat }
import ./percent { Parts }
import ./proofs/fraction { Fraction, raised, ratio_raised }

part proofs/factored

pub type Factored { exponents: Map<Int, Int> }
  claim every entry in @exponents.entry_list() { entry.key >= 2 }

pub spec fn Factored.value(self) -> Fraction { value_of(@exponents.entry_list()) }

// The product of each key raised to its value.
spec fn value_of(entries: [MapEntry<Int, Int>]) -> Fraction {
  claim if every entry in entries { entry.key >= 2 } { result.is_positive() }

  last = entries.last() else return Fraction.one()
  value_of(entries[..entries.size - 1]).times(raised(last.key, last.value))
}

pub fn Factored.one() -> Factored {
  claim result.value() == Fraction.one()

  Factored { exponents: Map() }
}

// Multiplies it by `above / below` raised to the exponent.
pub fn Factored.multiply(edit self, above: Parts, below: Parts, exponent: Int) {
  claim @value().equals((old self).value().times(ratio_raised(above, below, exponent)))

  spec expected = @value().times(raised(above, exponent))
  @multiply_by_number(above, exponent)
  spec halfway = @value()
  @multiply_by_number(below, -exponent)
  proof fraction.keeps_pace(halfway, @value(), expected, raised(below, -exponent))
}

fn Factored.multiply_by_number(edit self, number: Parts, exponent: Int) {
  claim @value().equals((old self).value().times(raised(number, exponent)))

  primes = prime_factors(number)
  proof fraction.one_raised(exponent)
  for at, prime in primes {
    spec expected = (old self).value().times(raised(product(primes[..at]), exponent))

    invariant @value().equals(expected)

    spec before = @value()
    @multiply_by_prime(prime, exponent)
    proof fraction.keeps_pace(before, @value(), expected, raised(prime, exponent))
    proof fraction.bases_multiply(product(primes[..at]), prime, exponent)
  }
}

fn Factored.multiply_by_prime(edit self, prime: Int, exponent: Int) {
  require prime >= 2
  claim @value().equals((old self).value().times(raised(prime, exponent)))

  spec before = @exponents.entry_list()
  @exponents.get_or_insert(prime, 0) += exponent
  spec after = @exponents.entry_list()
  spec at = map_index(before, prime)
  prove if at >= 0 {
    value_of(after).equals(value_of(before).times(raised(prime, exponent)))
  } by {
    changing_an_exponent(before, at, after[at])
  }
}

// Returns -1, 0 or 1 as it's below, at or above 1.
pub fn Factored.versus_one(self) -> Int {
  claim result == @value().versus_one()

  var above = Nat.from_u64(1), below = Nat.from_u64(1)
  entries = @exponents.entry_list()
  for at, entry in entries {
    invariant Fraction { above: above.value(), below: below.value() } == value_of(entries[..at])

    power = Nat.from_u64(u64(entry.key)).pow(entry.value.abs())
    proof powers_agree(entry.key, entry.value.abs())
    if entry.value > 0 { above = above.mul(power) } else { below = below.mul(power) }
  }

  above.compare(below)
}

// Lists each prime as many times as it divides the number.
fn prime_factors(number: Parts) -> List<Int> {
  claim product(result) == number
  claim every prime in result { prime >= 2 }

  var primes = List<Int>(), rest: Int = number, divisor = 2
  while divisor * divisor <= rest {
    invariant rest >= 1 and product(primes) * rest == number

    if rest % divisor == 0 {
      primes.push(divisor)
      rest /= divisor
    } else {
      divisor += 1
    }
  }

  if rest > 1 { primes.push(rest) }
  primes
}
