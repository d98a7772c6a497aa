// Binomial coefficients, without any long division.
import big { Nat }
import ./tally { Tally, inverse_of_odd }

// Up to this many words are multiplied one at a time. More are split in half, so that the long
// multiplications have factors of about the same size, where big.Nat has a faster method.
const words_in_a_run = 48

// Returns the number of ways to choose k things from n.
pub fn choose(n: Int, k: Int) -> Nat {
  require 0 <= k <= n

  // The answer is the product of the last `count` numbers up to n, divided by count!.
  count = min(k, n - k)
  first = u64(n - count) + 1
  var factors = List.filled_by(count, i => first + u64(i))
  for prime in primes_up_to(count) { cancel(edit factors, first, prime) }
  product(packed(factors))
}

// Divides the factors by `prime` as often as it divides (factors.size)!, which is once for each
// multiple of each of its powers. The factors began as consecutive numbers from `first`, so every
// full block of `power` of them has one multiple of `power`.
fn cancel(edit factors: [u64], first: u64, prime: Size) {
  inverse = inverse_of_odd(u64(prime) | 1)
  var power = prime, blocks = factors.size / prime
  loop {
    offset = power - 1 - Int((first - 1) % u64(power))
    for block in 0..blocks {
      edit factor = factors[block * power + offset]
      factor = if prime == 2 { factor >> 1 } else { factor *% inverse }
    }

    if blocks < prime { return }
    blocks /= prime
    power *= prime
  }
}

fn primes_up_to(last: Size) -> List<Size> {
  var primes = List<Size>(), is_composite = List.filled(last + 1, false)
  if last >= 2 { primes.push(2) }
  for n in 3..=last by 2 {
    if is_composite[n] { continue }
    primes.push(n)
    if i128(n) * n > last { continue }
    for multiple in n * n..=last by 2 * n { is_composite[multiple] = true }
  }

  primes
}

// Multiplies neighboring factors together, for as long as their product fits in a word.
fn packed(factors: [u64]) -> List<u64> {
  var words = List<u64>(), word: u64 = 1
  for factor in factors {
    word = word.checked_mul(factor) else {
      words.push(word)
      factor
    }
  }

  words.push(word)
  words
}

fn product(words: [u64]) -> Nat {
  decreases words.size

  if words.size > words_in_a_run {
    half = words.size / 2
    return product(words[..half]).mul(product(words[half..]))
  }

  Tally.product_of(words).to_nat()
}
