// Writes a probability in decimal digits. Nothing is ever decided from these.
part of probability

// How many significant digits to show.
pub type Digits = Size where it >= 1

// In a string, a probability has six significant digits, as in 4.85714e-1.
pub Probability is Shown {
  fn text(self) -> Text {
    claim @is_shown_by(result, 6)

    @scientific(6)
  }
}

// Returns the probability with this many digits after the point, such as "0.4857". It's rounded to
// the nearest, and a tie goes to the even digit. A tiny one rounds to zeros, so see `scientific`.
pub fn Probability.decimal(self, places: Size) -> Text {
  claim shows_digits(result, places + 1, @rounded_to(places))

  proof padding_keeps_value(@rounded_to(places), places + 1)
  digits = rounded(@numerator.mul(power_of_ten(places)), copy @denominator)
  with_point(digits.pad_start(places + 1, '0'))
}

// Returns the probability with this many significant digits, such as "4.857e-1" or "1.2e-1202".
// It's rounded as `decimal` does, and shows as zero only if it is zero.
pub fn Probability.scientific(self, significant: Digits) -> Text {
  claim @is_shown_by(result, significant)

  if @numerator.is_zero() {
    zeros = "0".repeat(significant)
    proof zeros_are_zero(zeros)
    return with_exponent(zeros, 0)
  }

  // The lengths give a shift that may be too small, but is never too large: 10^59 < 2^196.
  zero_bits = max(@denominator.bit_length() - @numerator.bit_length() - 1, 0)
  var shift = zero_bits * 59 / 196
  var shifted = @numerator.mul(power_of_ten(shift))
  proof guess_is_not_too_large(
    @numerator.value(),
    @denominator.value(),
    big.bit_size(@numerator.value()),
    big.bit_size(@denominator.value()),
    shift,
  )
  while shifted.compare(@denominator) < 0 {
    invariant shift >= 0 and shifted.value() == @numerator.value() * power(10, shift)

    // So when the loop ends, there's exactly one digit before the point.
    invariant shifted.value() < 10 * @denominator.value()

    shifted = shifted.mul(power_of_ten(1))
    shift += 1
  }

  // Rounding 9.99 up makes one digit too many, which goes into the exponent.
  digits = rounded(shifted.mul(power_of_ten(significant - 1)), copy @denominator)
  proof @rounding_when_shifted(shift, significant)
  proof leading_digits(@rounded_to(shift + significant - 1), significant)
  with_exponent(digits[..significant], digits.size - significant - shift)
}

fn power_of_ten(exponent: Size) -> Nat {
  claim result.value() == power(10, exponent)

  Nat.from_u64(10).pow(exponent)
}

// The digits of the whole number that's nearest to a quotient.
fn rounded(take dividend: Nat, take divisor: Nat) -> Text {
  spec top = (old dividend).value()
  spec bottom = (old divisor).value()

  proved require bottom > 0

  claim result == decimal(nearest(top, bottom))

  whole = dividend.to_integer().div_rounded(divisor.to_integer(), :half_even)
    else panic("a denominator is never 0")
  proof rounding_is_nearest(whole.value(), top, bottom)
  whole.decimal()
}

// Puts a point after the first digit, unless that's the only one.
fn with_point(digits: Str) -> Text {
  proved require are_digits(digits)

  claim shows_digits(result, digits.size, value_of_digits(digits, 10))

  if digits.size == 1 { digits } else { "{digits[..1]}.{digits[1..]}" }
}

fn with_exponent(digits: Str, tens: Int) -> Text {
  proved require are_digits(digits)

  claim shows_scientific(result, digits.size, value_of_digits(digits, 10), tens)

  "{with_point(digits)}e{tens}"
}
