// Probabilities as exact fractions of long integers.
part decimals, fraction, notation, parsing, proofs/notation, proofs/probability

import big { Nat, power }

// A number from 0 to 1. It isn't kept in lowest terms, since reducing it can take longer than the
// test that found it. So compare two of them with `compare`.
pub type Probability {
  pub readonly numerator: Nat,
  pub readonly denominator: Nat,
  is_over_half: Bool,
  // The first `places` binary places of its distance from 0 or 1, whichever is nearer, as a whole
  // number. These settle most comparisons, even among one-sided p-values that are all but 1.
  leading: u64,
  places: Size,
}
  claim 0 < @denominator.value() and @numerator.value() <= @denominator.value()
  claim @is_over_half == (2 * @numerator.value() > @denominator.value())
  claim @leading == @truncated(@places)
  claim @leading >= 1 << 62 or @distance() == 0

// The numerator of the distance from 0 or 1, whichever is nearer.
spec fn Probability.distance(self) -> Int {
  min(@numerator.value(), @denominator.value() - @numerator.value())
}

spec fn Probability.truncated(self, places: Int) -> Int {
  @distance() * power(2, places) / @denominator.value()
}

// Returns numerator / denominator, or none if that isn't a number from 0 to 1.
pub fn Probability.of_long(take numerator: Nat, take denominator: Nat) -> Probability? {
  spec top = (old numerator).value()
  spec bottom = (old denominator).value()

  claim (result is not none) == (0 < bottom and top <= bottom)
  claim if result is some(p) {
    p.numerator.value() == top and p.denominator.value() == bottom
  }

  if denominator.is_zero() { return none }
  rest = try denominator.checked_sub(numerator)
  is_over_half = numerator.compare(rest) > 0
  distance = if is_over_half { rest } else { numerator }

  // This many places give 63 or 64 significant bits, however small the distance is.
  places = 63 + denominator.bit_length() - distance.bit_length()
  long_leading = quotient(distance.shl(places), denominator)
  proof leading_fits(distance.value(), bottom, places)

  // So the panic can't be reached.
  prove long_leading.value() < 1 << 64

  leading = long_leading.to_u64() else panic("over 64 leading bits")
  Probability { numerator, denominator, is_over_half, leading, places }
}

// Returns numerator / denominator, or none unless 0 <= numerator <= denominator and 0 <
// denominator.
pub fn Probability.of(numerator: Int, denominator: Int) -> Probability? {
  claim (result is not none) == (0 < denominator and 0 <= numerator <= denominator)
  claim if result is some(p) {
    p.numerator.value() == numerator and p.denominator.value() == denominator
  }

  Probability.of_long(Nat.from_u64(try u64.of(numerator)), Nat.from_u64(try u64.of(denominator)))
}

// Returns 1, the probability of what's certain.
pub fn Probability.one() -> Probability {
  claim result.is_fraction(1, 1)

  Probability {
    numerator: Nat.from_u64(1),
    denominator: Nat.from_u64(1),
    is_over_half: true,
    leading: 0,
    places: 0,
  }
}

// Whether this is exactly top / bottom, for use in claims.
pub spec fn Probability.is_fraction(self, top: Int, bottom: Int) -> Bool {
  bottom > 0 and @numerator.value() * bottom == top * @denominator.value()
}

// Whether one fraction is less than another, for use in claims.
pub spec fn Probability.is_below(self, other: Probability) -> Bool {
  @numerator.value() * other.denominator.value() < other.numerator.value() * @denominator.value()
}

// Whether two fractions differ by over 1 part in 2^62 of their distance from 0 or 1, whichever is
// nearest.
spec fn Probability.is_far_from(self, other: Probability) -> Bool {
  whole = @denominator.value() * other.denominator.value()
  mine = @numerator.value() * other.denominator.value()
  theirs = other.numerator.value() * @denominator.value()
  (low, high) = (min(mine, theirs), max(mine, theirs))
  min(low, whole - high) < (high - low) * (1 << 62)
}

// Returns -1, 0 or 1, as this probability is less than, equal to or greater than `other`.
pub fn Probability.compare(self, other: Probability) -> Int {
  claim result == if @is_below(other) { -1 } else if other.is_below(self) { 1 } else { 0 }

  // A sort makes many comparisons, so only a near tie may cost a long multiplication.
  claim if @is_far_from(other) { Nat.mul never called }

  if @is_over_half != other.is_over_half {
    return if @is_over_half { 1 } else { -1 }
  }

  // Only 0 and 1 have no leading bits, and cutting down the other's would hide that it has some.
  places = min(@places, other.places)
  (mine, theirs) = if @leading == 0 or other.leading == 0 {
    (@leading, other.leading)
  } else {
    (@leading_to(places), other.leading_to(places))
  }

  if mine != theirs {
    proof truncation_keeps_order(self, other, places)
    proof truncation_keeps_order(other, self, places)

    // Over a half, the one that's nearer to its end is the larger.
    return if (mine < theirs) == @is_over_half { 1 } else { -1 }
  }

  proof same_truncation_is_near(self, other, places)

  // Most ties are between tables that have the same margins, and so the same denominator.
  if @denominator.compare(other.denominator) == 0 { return @numerator.compare(other.numerator) }
  @numerator.mul(other.denominator).compare(other.numerator.mul(@denominator))
}

// Returns `leading`, cut down to fewer places.
fn Probability.leading_to(self, places: Size) -> u64 {
  require places <= @places

  claim result == @truncated(places)

  dropped = @places - places
  proof truncating_twice(@distance(), @denominator.value(), places, dropped)
  proof shifting_divides(@leading, dropped)
  if dropped < 64 { @leading >> dropped } else { 0 }
}

// Returns the fraction in lowest terms, such as "17/35". Certainty is "1/1".
pub fn Probability.fraction(self) -> Text {
  claim written_number(result) is some(number) and @is_fraction(number.top, number.bottom)

  lowest_terms(@numerator, @denominator)
}

fn lowest_terms(numerator: Nat, denominator: Nat) -> Text {
  proved require denominator.value() > 0

  claim written_number(result) is some(number)
    and number.bottom > 0
    and numerator.value() * number.bottom == number.top * denominator.value()

  common = numerator.gcd(denominator)
  top = exact_quotient(numerator, common)
  bottom = exact_quotient(denominator, common)
  text = "{top.decimal()}/{bottom.decimal()}"
  proof fraction_reads_back(text, top.value(), bottom.value())
  text
}

// big.Nat's gcd is only tested, so this checks that it did find a divisor.
fn exact_quotient(dividend: Nat, divisor: Nat) -> Nat {
  claim result.value() * divisor.value() == dividend.value()

  division = dividend.div_rem(divisor) else panic("a divisor is never 0 here")
  if not division.remainder.is_zero() { panic("a common divisor left a remainder") }
  division.quotient
}

fn quotient(dividend: Nat, divisor: Nat) -> Nat {
  proved require divisor.value() > 0

  claim result.value() == dividend.value() / divisor.value()

  division = dividend.div_rem(divisor) else panic("a divisor is never 0 here")
  division.quotient
}
