// Binomial coefficients, without any long division.
part proofs/primes

import big { Nat }
import ./tally { Tally, inverse_of_odd }

// Up to this many words are multiplied one at a time. More are split in half, so that the long
// multiplications have factors of about the same size, where big.Nat has a faster method.
const words_in_a_run = 48

// Returns the number of ways to choose k things from n.
pub fn choose(n: Int, k: Int) -> Nat {
  require 0 <= k <= n

  // The answer is the product of the last `count` numbers up to n, divided by count!.
  count = min(k, n - k)
  first = u64(n - count) + 1
  var factors = List.filled_by(count, i => first + u64(i))
  for prime in primes_up_to(count) { cancel(edit factors, first, prime) }
  product(packed(factors))
}

// Divides the factors by `prime` as often as it divides (factors.size)!, which is once for each
// multiple of each of its powers. The factors began as consecutive numbers from `first`, so every
// full block of `power` of them has one multiple of `power`.
fn cancel(edit factors: [u64], first: u64, prime: Size) {
  inverse = inverse_of_odd(u64(prime) | 1)
  var power = prime, blocks = factors.size / prime
  loop {
    offset = power - 1 - Int((first - 1) % u64(power))
    for block in 0..blocks {
      edit factor = factors[block * power + offset]
      factor = if prime == 2 { factor >> 1 } else { factor *% inverse }
    }

    if blocks < prime { return }
    blocks /= prime
    power *= prime
  }
}

fn primes_up_to(last: Size) -> List<Size> {
  claim result == primes_below(last + 1)

  var primes = List<Size>(), is_composite = List.filled(last + 1, false)
  if last >= 2 { primes.push(2) }
  for n in 3..=last by 2 {
    invariant primes == primes_below(min(n, last + 1)) and is_sieved(is_composite, n)

    spec before = is_composite
    proof least_factor_is_prime(n)
    proof even_is_composite(n + 1)
    if not is_composite[n] {
      primes.push(n)
      if i128(n) * n <= last { strike_multiples(edit is_composite, n) }
    }

    proof sieve_step(before, is_composite, n)
    prove primes == primes_below(n + 1) and primes == primes_below(n + 2)
  }

  primes
}

// Marks the odd multiples of an odd prime, from its square on.
inline fn strike_multiples(edit is_composite: [Bool], prime: Size) {
  require prime > 0

  claim every n in 0..is_composite.size {
    is_composite[n] == ((old is_composite)[n] or is_struck_by(n, prime))
  }

  for multiple in prime * prime..is_composite.size by 2 * prime {
    invariant every n in 0..is_composite.size {
      is_composite[n] == ((old is_composite)[n] or n < multiple and is_struck_by(n, prime))
    }

    prove every n in multiple + 1..multiple + 2 * prime { not is_struck_by(n, prime) } by {
      next_struck(n, multiple, prime)
    }

    is_composite[multiple] = true
  }
}

// Multiplies neighboring factors together, for as long as their product fits in a word.
fn packed(factors: [u64]) -> List<u64> {
  var words = List<u64>(), word: u64 = 1
  for factor in factors {
    word = word.checked_mul(factor) else {
      words.push(word)
      factor
    }
  }

  words.push(word)
  words
}

fn product(words: [u64]) -> Nat {
  decreases words.size

  if words.size > words_in_a_run {
    half = words.size / 2
    return product(words[..half]).mul(product(words[half..]))
  }

  Tally.product_of(words).to_nat()
}
