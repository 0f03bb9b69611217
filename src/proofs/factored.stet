// Why canceling common primes leaves a product's value as it was.
part of factored

spec fn product(numbers: [Int]) -> Int {
  last = numbers.last() else return 1
  product(numbers[..numbers.size - 1]) * last
}

proof fn changing_an_exponent(entries: [MapEntry<Int, Int>], at: Int, entry: MapEntry<Int, Int>) {
  require 0 <= at < entries.size, entries[at].key == entry.key
  claim value_of(entries.with_item_at(at, entry))
    .equals(value_of(entries).times(raised(entry.key, entry.value - entries[at].value)))

  (front, last) = (entries[..entries.size - 1], entries[entries.size - 1])
  changed = entries.with_item_at(at, entry)
  gain = raised(entry.key, entry.value - entries[at].value)
  if at == front.size {
    prove changed[..front.size] == front
    fraction.exponents_add(last.key, last.value, entry.value - last.value)
    fraction.times_keeps_equal(
      raised(entry.key, entry.value),
      raised(last.key, last.value).times(gain),
      value_of(front),
    )
  } else {
    changing_an_exponent(front, at, entry)
  }
}

// The big package states its claims by a definition of its own.
proof fn powers_agree(base: Int, exponent: Int) {
  claim big.power(base, exponent) == base.power(exponent)
}
