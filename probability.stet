// Probabilities as exact fractions of long integers.
part decimals, parsing

import big { Nat }

// A number from 0 to 1. It isn't kept in lowest terms, since reducing it can take longer than the
// test that found it. So compare two of them with `compare`.
pub type Probability { pub readonly numerator: Nat, pub readonly denominator: Nat }
  claim 0 < @denominator.value() and @numerator.value() <= @denominator.value()

// Returns numerator / denominator, or none if that isn't a number from 0 to 1.
pub fn Probability.of_long(take numerator: Nat, take denominator: Nat) -> Probability? {
  spec top = (old numerator).value()
  spec bottom = (old denominator).value()

  claim (result is not none) == (0 < bottom and top <= bottom)
  claim if result is some(p) {
    p.numerator.value() == top and p.denominator.value() == bottom
  }

  if denominator.is_zero() or numerator.compare(denominator) > 0 { return none }
  Probability { numerator, denominator }
}

// Returns numerator / denominator, or none unless 0 <= numerator <= denominator and 0 <
// denominator.
pub fn Probability.of(numerator: Int, denominator: Int) -> Probability? {
  claim (result is not none) == (0 < denominator and 0 <= numerator <= denominator)
  claim if result is some(p) {
    p.numerator.value() == numerator and p.denominator.value() == denominator
  }

  Probability.of_long(Nat.from_u64(try u64.of(numerator)), Nat.from_u64(try u64.of(denominator)))
}

// Returns 1, the probability of what's certain.
pub fn Probability.one() -> Probability {
  Probability { numerator: Nat.from_u64(1), denominator: Nat.from_u64(1) }
}

// Whether one fraction is less than another, for use in claims.
pub spec fn Probability.is_below(self, other: Probability) -> Bool {
  @numerator.value() * other.denominator.value() < other.numerator.value() * @denominator.value()
}

// Returns -1, 0 or 1, as this probability is less than, equal to or greater than `other`.
pub fn Probability.compare(self, other: Probability) -> Int {
  claim result == if @is_below(other) { -1 } else if other.is_below(self) { 1 } else { 0 }

  @numerator.mul(other.denominator).compare(other.numerator.mul(@denominator))
}

// Returns the fraction in lowest terms, such as "17/35". Certainty is "1/1".
pub fn Probability.fraction(self) -> Text {
  common = @numerator.gcd(@denominator)
  "{quotient(@numerator, common)}/{quotient(@denominator, common)}"
}

fn quotient(dividend: Nat, divisor: Nat) -> Nat {
  division = dividend.div_rem(divisor) else panic("a divisor is never 0 here")
  division.quotient
}

// If `a` is below `c`, then any `b` is above `a` or below `c`.
pub proof fn order_is_transitive(a: Probability, b: Probability, c: Probability) {
  claim not a.is_below(c) or a.is_below(b) or b.is_below(c)
}
