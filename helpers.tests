// What the tests of several modules share.
import big { Nat }
import ./probability { Probability }

pub fn nat(n: Int) -> Nat { Nat.from_u64(u64(n)) }

pub fn ratio(numerator: Int, denominator: Int) -> Probability {
  Probability.of(numerator, denominator) else panic("not a probability")
}

pub fn long_ratio(take numerator: Nat, take denominator: Nat) -> Probability {
  Probability.of_long(numerator, denominator) else panic("not a probability")
}
