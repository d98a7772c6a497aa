// What a prime is, and the facts about primes that the sieve and the cancelling rely on.
part of binomial

spec fn has_no_factor_below(n: Int, limit: Int) -> Bool {
  every factor in 2..limit { n % factor != 0 }
}

spec fn is_prime(n: Int) -> Bool {
  opaque

  n >= 2 and has_no_factor_below(n, n)
}

spec fn primes_below(limit: Int) -> [Int] {
  decreases limit

  claim every prime in result { 2 <= prime < limit and is_prime(prime) }
  claim every j in 0..result.size {
    every i in 0..j { result[i] < result[j] }
  }

  if limit <= 2 { return [] }
  if is_prime(limit - 1) { primes_below(limit - 1) + [limit - 1] } else { primes_below(limit - 1) }
}

// The first factor of n that's at least `from`.
spec fn factor_from(n: Int, from: Int) -> Int {
  require 2 <= from <= n
  decreases n - from

  claim from <= result <= n and n % result == 0
  claim every factor in from..result { n % factor != 0 }

  if from == n or n % from == 0 { from } else { factor_from(n, from + 1) }
}

spec fn least_factor(n: Int) -> Int {
  if n < 2 { n } else { factor_from(n, 2) }
}

proof fn factor_of_factor(small: Int, middle: Int, n: Int) {
  require 0 < small, 0 < middle, 0 <= n

  claim if middle % small == 0 and n % middle == 0 { n % small == 0 }
}

proof fn least_factor_is_prime(n: Int) {
  require n >= 2

  spec least = least_factor(n)

  claim is_prime(least), is_prime(n) == (least == n)
  claim least == n or least * least <= n

  prove every factor in 2..least { least % factor != 0 }
  if least < n { division_is_unique(n, n / least, least, 0) }
}

proof fn even_is_composite(n: Int) {
  claim if n % 2 == 0 { is_prime(n) == (n == 2) }
}

// Each odd number is marked if it has a factor below `next`, and is never marked if it's prime.
spec fn is_sieved(is_composite: [Bool], next: Int) -> Bool {
  every n in 3..is_composite.size {
    if is_composite[n] {
      not is_prime(n)
    } else {
      n % 2 == 0 or is_prime(n) or least_factor(n) >= next
    }
  }
}

// Whether the sieve marks n in its pass for `prime`.
spec fn is_struck_by(n: Int, prime: Int) -> Bool {
  prime > 0 and n >= prime * prime and (n - prime * prime) % (2 * prime) == 0
}

proof fn striking_is_right(n: Int, prime: Int) {
  require n >= 3, prime >= 3, prime % 2 == 1

  claim if is_struck_by(n, prime) { not is_prime(n) }
  claim if n % 2 == 1 and not is_prime(n) and least_factor(n) == prime {
    is_prime(prime) and is_struck_by(n, prime)
  }

  claim n % 2 == 0 or least_factor(n) != prime + 1

  least_factor_is_prime(n)
  if is_struck_by(n, prime) {
    division_is_unique(n, prime, prime + 2 * ((n - prime * prime) / (2 * prime)), 0)
  }
}

// One pass of the sieve, which only strikes anything if `next` is prime.
proof fn sieve_step(before: [Bool], after: [Bool], next: Int) {
  require next >= 3, next % 2 == 1, is_sieved(before, next), after.size == before.size
  require every n in 0..after.size {
    after[n] == (before[n] or is_prime(next) and is_struck_by(n, next))
  }

  claim is_sieved(after, next + 2)

  prove every n in 3..after.size {
    if after[n] {
      not is_prime(n)
    } else {
      n % 2 == 0 or is_prime(n) or least_factor(n) >= next + 2
    }
  } by {
    striking_is_right(n, next)
  }
}
