// Binomial coefficients, without any long division.
part proofs/binomial, proofs/legendre, proofs/primes

import big { Nat }
import ./counting { combinations, factorial }
import ./tally { Tally, inverse_of_odd, product_value }

// Up to this many words are multiplied one at a time. More are split in half, so that the long
// multiplications have factors of about the same size, where big.Nat has a faster method.
const words_in_a_run = 48

// Returns the number of ways to choose k things from n.
pub fn choose(n: Int, k: Int) -> Nat {
  require 0 <= k <= n

  claim result.value() == combinations(n, k)

  // The answer is the product of the last `count` numbers up to n, divided by count!.
  count = min(k, n - k)
  first = u64(n - count) + 1
  var factors = List.filled_by(count, i => first + u64(i))
  spec last_numbers = product_value(factors)
  proof product_of_consecutive(factors, first)
  primes = primes_up_to(count)
  for at, prime in primes {
    invariant every later in at..primes.size { has_all_of(factors, first, primes[later]) }
    invariant product_value(factors) * part_of_factorial(count, primes[..at]) == last_numbers

    cancel(edit factors, first, prime)
  }

  proof factorial_is_its_primes(count, count + 1)
  proof quotient_is_combinations(product_value(factors), last_numbers, n, count)
  proof counting.combinations_are_symmetric(n, k)
  product(packed(factors))
}

// Divides the factors by `prime` as often as it divides (factors.size)!, which is once for each
// multiple of each of its powers. The factors began as consecutive numbers from `first`, so every
// full block of `power` of them has one multiple of `power`.
fn cancel(edit factors: [u64], first: u64, prime: Size) {
  proved require first > 0, 2 <= prime, is_prime(prime), has_all_of(factors, first, prime)
  proved require every factor in factors { factor > 0 }

  spec count = factors.size

  claim product_value(factors) * prime.power(legendre_sum(count, prime))
    == product_value(old factors)
  claim every factor in factors { factor > 0 }
  claim every larger in prime + 1..count + 1 {
    if is_prime(larger) and has_all_of(old factors, first, larger) {
      has_all_of(factors, first, larger)
    }
  }

  inverse = inverse_of_odd(u64(prime) | 1)
  spec var exponent = 1
  spec var divisions = 0
  var power = prime, blocks = factors.size / prime
  loop {
    invariant exponent >= 1 and power == prime.power(exponent) and blocks >= 0 and divisions >= 0
    invariant blocks * power <= count
    invariant divisions + blocks + legendre_sum(blocks, prime) == legendre_sum(count, prime)
    invariant product_value(factors) * prime.power(divisions) == product_value(old factors)
    invariant every i in 0..count {
      is_reduced(factors[i], (old factors)[i], prime, exponent - 1, count)
    }

    offset = power - 1 - Int((first - 1) % u64(power))
    for block in 0..blocks {
      invariant product_value(factors) * prime.power(divisions + block)
        == product_value(old factors)
      invariant every i in 0..count {
        is_reduced(factors[i], (old factors)[i], prime, exponent - Int(i >= block * power), count)
      }

      at = block * power + offset
      factor = factors[at]
      quotient = if prime == 2 { factor >> 1 } else { factor *% inverse }
      proof block_has_multiple(first, block, prime, exponent)
      proof reducing_again(factor, (old factors)[at], prime, inverse, exponent, count)
      proof product_after_dividing(factors, at, quotient, prime)
      factors[at] = quotient
    }

    spec divisions += blocks
    if blocks < prime { return }
    prove blocks / prime * (power * prime) <= blocks * power and power * prime <= blocks * power
    blocks /= prime
    power *= prime
    spec exponent += 1
  }
}

fn primes_up_to(last: Size) -> List<Size> {
  claim result == primes_below(last + 1)

  var primes = List<Size>(), is_composite = List.filled(last + 1, false)
  if last >= 2 { primes.push(2) }
  for n in 3..=last by 2 {
    invariant primes == primes_below(min(n, last + 1)) and is_sieved(is_composite, n)

    spec before = is_composite
    proof even_is_composite(n + 1)
    if not is_composite[n] {
      primes.push(n)
      if i128(n) * n <= last { strike_multiples(edit is_composite, n) }
    }

    proof sieve_step(before, is_composite, n)
  }

  primes
}

// Marks the odd multiples of an odd prime, from its square on.
inline fn strike_multiples(edit is_composite: [Bool], prime: Size) {
  require prime > 0

  claim every n in 0..is_composite.size {
    is_composite[n] == ((old is_composite)[n] or is_struck_by(n, prime))
  }

  for multiple in prime * prime..is_composite.size by 2 * prime { is_composite[multiple] = true }
}

// Multiplies neighboring factors together, for as long as their product fits in a word.
fn packed(factors: [u64]) -> List<u64> {
  proved require every factor in factors { factor != 0 }

  claim product_value(result) == product_value(factors)
  claim every word in result { word != 0 }

  var words = List<u64>(), word: u64 = 1
  for at, factor in factors {
    invariant product_value(words) * word == product_value(factors[..at])

    word = word.checked_mul(factor) else {
      words.push(word)
      factor
    }
  }

  words.push(word)
  words
}

fn product(words: [u64]) -> Nat {
  proved require every word in words { word != 0 }
  decreases words.size

  claim result.value() == product_value(words)

  if words.size > words_in_a_run {
    half = words.size / 2
    proof product_splits(words, half)
    return product(words[..half]).mul(product(words[half..]))
  }

  Tally.product_of(words).to_nat()
}
