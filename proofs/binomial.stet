// Lemmas about the list of factors, for the proofs in binomial.stet.
part of binomial

// Whether `factor` is `was`, less at most this many factors of `prime`, and none of any larger
// prime up to `last`.
spec fn is_reduced(factor: Int, was: Int, prime: Int, times: Int, last: Int) -> Bool {
  factor > 0
    and multiplicity(factor, prime) >= multiplicity(was, prime) - times
    and every larger in prime + 1..last + 1 {
      if is_prime(larger) { multiplicity(factor, larger) == multiplicity(was, larger) }
    }
}

// Whether nothing has yet been divided by `prime`, since the factors were consecutive numbers.
spec fn has_all_of(factors: [u64], first: Int, prime: Int) -> Bool {
  every i in 0..factors.size {
    multiplicity(factors[i], prime) == multiplicity(first + i, prime)
  }
}

proof fn multiple_of_power(times: Int, prime: Int, exponent: Int) {
  require times > 0, prime >= 2, exponent >= 0
  decreases exponent

  claim multiplicity(times * prime.power(exponent), prime) >= exponent

  if exponent > 0 { multiple_of_power(times, prime, exponent - 1) }
}

proof fn block_has_multiple(first: Int, block: Int, prime: Int, exponent: Int) {
  require first > 0, block >= 0, prime >= 2, exponent >= 0

  spec power = prime.power(exponent)

  claim multiplicity(first + block * power + power - 1 - (first - 1) % power, prime) >= exponent

  multiple_of_power((first - 1) / power + block + 1, prime, exponent)
}

proof fn reducing_again(factor: u64, was: Int, prime: Size, inverse: u64, times: Int, last: Int) {
  require is_prime(prime), (u64(prime) | 1) *% inverse == 1
  require is_reduced(factor, was, prime, times - 1, last), multiplicity(was, prime) >= times

  spec quotient = if prime == 2 { factor >> 1 } else { factor *% inverse }

  claim quotient * prime == factor and is_reduced(quotient, was, prime, times, last)

  prove prime >= 2 and factor % prime == 0
  even_is_composite(prime)
  if prime != 2 {
    tally.inverse_undoes(factor / u64(prime), inverse, u64(prime))
  }

  prove every larger in prime + 1..last + 1 {
    if is_prime(larger) {
      multiplicity(quotient, larger) == multiplicity(factor, larger)
    }
  } by {
    small_factor_keeps_multiplicity(quotient, prime, larger)
  }
}

proof fn product_after_dividing(words: [u64], at: Int, quotient: u64, divisor: Int) {
  require 0 <= at < words.size, quotient * divisor == words[at]
  decreases words.size

  claim product_value(words.with_item_at(at, quotient)) * divisor == product_value(words)

  spec rest = words[..words.size - 1]
  if at < rest.size { product_after_dividing(rest, at, quotient, divisor) }
}

proof fn product_of_consecutive(words: [u64], first: Int) {
  require first > 0, every i in 0..words.size { words[i] == first + i }
  decreases words.size

  claim product_value(words) * factorial(first - 1) == factorial(first - 1 + words.size)

  if words.size > 0 { product_of_consecutive(words[..words.size - 1], first) }
}

proof fn product_splits(words: [u64], at: Int) {
  require 0 <= at <= words.size
  decreases words.size

  claim product_value(words) == product_value(words[..at]) * product_value(words[at..])

  if at < words.size {
    spec rest = words[..words.size - 1]
    product_splits(rest, at)
  }
}

// The last k numbers up to n, divided by k!, are the binomial coefficient.
proof fn quotient_is_combinations(quotient: Int, last_numbers: Int, n: Int, k: Int) {
  require 0 <= k <= n
  require quotient * factorial(k) == last_numbers, last_numbers * factorial(n - k) == factorial(n)

  claim quotient == combinations(n, k)

  counting.combinations_by_factorials(n, k)
}
