// Legendre's formula, which says how often each prime divides a factorial.
part of binomial

// How many times `prime` divides n.
spec fn multiplicity(n: Int, prime: Int) -> Int {
  decreases n

  claim result >= 0

  if n > 0 and prime >= 2 and n % prime == 0 { 1 + multiplicity(n / prime, prime) } else { 0 }
}

// n / prime + n / prime^2 + n / prime^3 and so on.
spec fn legendre_sum(n: Int, prime: Int) -> Int {
  decreases n

  claim result >= 0

  if n > 0 and prime >= 2 { n / prime + legendre_sum(n / prime, prime) } else { 0 }
}

// The part of n! that's made of these primes.
spec fn part_of_factorial(n: Int, primes: [Int]) -> Int {
  prime = primes.last() else return 1
  part_of_factorial(n, primes[..primes.size - 1]) * prime.power(legendre_sum(n, prime))
}

// The part of n that's made of the primes below `limit`.
spec fn part_of_number(n: Int, limit: Int) -> Int {
  decreases limit

  if limit <= 2 { return 1 }
  part_of_number(n, limit - 1)
    * if is_prime(limit - 1) { (limit - 1).power(multiplicity(n, limit - 1)) } else { 1 }
}

// A case of Euclid's lemma, by descent on the smaller factor.
proof fn prime_divides_other_factor(prime: Int, small: Int, n: Int) {
  require is_prime(prime), 0 < small < prime, 0 <= n, n * small % prime == 0
  decreases small

  claim n % prime == 0

  if small > 1 {
    spec smaller = prime % small
    prime_divides_other_factor(prime, smaller, n)
  }
}

proof fn small_factor_keeps_multiplicity(n: Int, small: Int, prime: Int) {
  require is_prime(prime), 0 < small < prime, 0 < n
  decreases n

  claim multiplicity(n * small, prime) == multiplicity(n, prime)

  if n % prime == 0 {
    small_factor_keeps_multiplicity(n / prime, small, prime)
  } else if n * small % prime == 0 {
    prime_divides_other_factor(prime, small, n)
  }
}

proof fn without_least_factor(n: Int, limit: Int) {
  require n >= 2
  decreases limit

  spec least = least_factor(n)

  claim part_of_number(n, limit)
    == part_of_number(n / least, limit) * if least < limit { least } else { 1 }

  least_factor_is_prime(n)
  if limit > 2 {
    without_least_factor(n, limit - 1)
    spec prime = limit - 1
    if prime < least {
      factor_of_factor(prime, n / least, n)
    } else if prime > least and is_prime(prime) {
      small_factor_keeps_multiplicity(n / least, least, prime)
    }
  }
}

proof fn one_has_no_primes(limit: Int) {
  decreases limit

  claim part_of_number(1, limit) == 1

  if limit > 2 { one_has_no_primes(limit - 1) }
}

proof fn number_is_its_primes(n: Int, limit: Int) {
  require 0 < n < limit
  decreases n

  claim part_of_number(n, limit) == n

  if n == 1 {
    one_has_no_primes(limit)
  } else {
    without_least_factor(n, limit)
    number_is_its_primes(n / least_factor(n), limit)
  }
}

proof fn legendre_sum_step(n: Int, prime: Int) {
  require n > 0, prime >= 2
  decreases n

  claim legendre_sum(n, prime) == legendre_sum(n - 1, prime) + multiplicity(n, prime)

  if n % prime == 0 { legendre_sum_step(n / prime, prime) }
}

proof fn part_of_factorial_step(n: Int, limit: Int) {
  require n >= 0
  decreases limit

  claim part_of_factorial(n, primes_below(limit))
    == if n == 0 {
      1
    } else {
      part_of_factorial(n - 1, primes_below(limit)) * part_of_number(n, limit)
    }

  if limit > 2 {
    spec prime = limit - 1
    part_of_factorial_step(n, prime)
    if is_prime(prime) {
      if n > 0 {
        legendre_sum_step(n, prime)
        power_of_sum(prime, legendre_sum(n - 1, prime), multiplicity(n, prime))
      }
    }
  }
}

proof fn factorial_is_its_primes(n: Int, limit: Int) {
  require 0 <= n < limit
  decreases n

  claim part_of_factorial(n, primes_below(limit)) == factorial(n)

  part_of_factorial_step(n, limit)
  if n > 0 {
    factorial_is_its_primes(n - 1, limit)
    number_is_its_primes(n, limit)
  }
}
