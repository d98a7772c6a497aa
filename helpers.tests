// What the tests of several modules share.
import big { Nat }
import ./probability { Probability }

pub fn nat(n: Int) -> Nat { Nat.from_u64(u64(n)) }

pub fn ratio(numerator: Int, denominator: Int) -> Probability {
  Probability.of(numerator, denominator) else panic("not a probability")
}

pub fn long_ratio(take numerator: Nat, take denominator: Nat) -> Probability {
  Probability.of_long(numerator, denominator) else panic("not a probability")
}

// The binomial coefficient, straight from its definition.
pub fn plain_choose(n: Int, k: Int) -> Nat {
  if k > n - k { return plain_choose(n, n - k) }
  var above = nat(1), below = nat(1)
  for i in 0..k {
    above = above.mul(nat(n - i))
    below = below.mul(nat(i + 1))
  }

  division = above.div_rem(below) else panic("a factorial isn't 0")
  division.quotient
}
