expect prime_factors(1).is_empty()
expect prime_factors(360) == [2, 2, 2, 3, 3, 5]
expect prime_factors(99_999_989) == [99_999_989]
