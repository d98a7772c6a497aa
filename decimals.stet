// Writes a probability in decimal digits. Nothing is ever decided from these.
part of probability

// How many significant digits to show.
pub type Digits = Size where it >= 1

// In a string, a probability has six significant digits, as in 4.85714e-1.
pub Probability is Shown {
  fn text(self) -> Text { @scientific(6) }
}

// Returns the probability with this many digits after the point, such as "0.4857". It's rounded to
// the nearest, and a tie goes to the even digit. A tiny one rounds to zeros, so see `scientific`.
pub fn Probability.decimal(self, places: Size) -> Text {
  digits = rounded(@numerator.mul(power_of_ten(places)), copy @denominator)
  with_point(digits.pad_start(places + 1, '0'))
}

// Returns the probability with this many significant digits, such as "4.857e-1" or "1.2e-1202".
// It's rounded as `decimal` does, and shows as zero only if it is zero.
pub fn Probability.scientific(self, significant: Digits) -> Text {
  if @numerator.is_zero() { return "{with_point("0".repeat(significant))}e0" }

  // The lengths give a shift that may be too small, but is never too large: log10(2) > 0.30102999.
  zero_bits = max(@denominator.bit_length() - @numerator.bit_length() - 1, 0)
  var shift = Int(i128(zero_bits) * 30_102_999 / 100_000_000)
  var shifted = @numerator.mul(power_of_ten(shift))
  while shifted.compare(@denominator) < 0 {
    shifted = shifted.mul(power_of_ten(1))
    shift += 1
  }

  // Rounding 9.99 up makes one digit too many, which goes into the exponent.
  digits = rounded(shifted.mul(power_of_ten(significant - 1)), copy @denominator)
  "{with_point(digits[..significant])}e{digits.size - significant - shift}"
}

fn power_of_ten(exponent: Size) -> Nat {
  claim result.value() == power(10, exponent)

  Nat.from_u64(10).pow(exponent)
}

// The digits of the whole number that's nearest to a quotient.
fn rounded(take dividend: Nat, take divisor: Nat) -> Text {
  nearest = dividend.to_integer().div_rounded(divisor.to_integer(), :half_even)
    else panic("a denominator is never 0")
  nearest.decimal()
}

// Puts a point after the first digit, unless that's the only one.
fn with_point(digits: Str) -> Text {
  if digits.size == 1 { digits } else { "{digits[..1]}.{digits[1..]}" }
}
