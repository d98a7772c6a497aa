// Writes a probability or another fraction in decimal digits. Nothing is ever decided from these.
part of probability

// How many significant digits to show.
pub type Digits = Size where it >= 1

// In a string, a probability has six significant digits, as in 4.85714e-1.
pub Probability is Shown {
  fn text(self) -> Text {
    claim @is_shown_by(result, 6)

    @scientific(6)
  }
}

// Returns the probability with this many digits after the point, such as "0.4857". It's rounded to
// the nearest, and a tie goes to the even digit. A tiny one rounds to zeros, so see `scientific`.
pub fn Probability.decimal(self, places: Size) -> Text {
  claim shows_places(result, places, @rounded_to(places))

  fixed_point(@numerator, @denominator, places)
}

// Returns the probability with this many significant digits, such as "4.857e-1" or "1.2e-1202".
// It's rounded as `decimal` does, and shows as zero only if it is zero.
pub fn Probability.scientific(self, significant: Digits) -> Text {
  claim @is_shown_by(result, significant)

  scientific_form(@numerator, @denominator, 0, significant)
}

fn fixed_point(numerator: Nat, denominator: Nat, places: Size) -> Text {
  spec number = nearest(numerator.value() * power(10, places), denominator.value())

  proved require denominator.value() > 0

  claim shows_places(result, places, number)

  proof padding_keeps_value(number, places + 1)
  digits = rounded(numerator.mul(power_of_ten(places)), copy denominator)
  with_point(digits.pad_start(places + 1, '0'), places)
}

// Writes numerator / denominator * 10^tens, for a fraction that's under 10.
fn scientific_form(numerator: Nat, denominator: Nat, tens: Size, significant: Digits) -> Text {
  spec top = numerator.value()
  spec bottom = denominator.value()

  proved require top < 10 * bottom

  claim shows_significant(result, significant, top, bottom, tens)

  if numerator.is_zero() {
    zeros = "0".repeat(significant)
    proof zeros_are_zero(zeros)
    return with_exponent(zeros, tens)
  }

  // The lengths give a shift that may be too small, but is never too large: 10^59 < 2^196.
  zero_bits = max(denominator.bit_length() - numerator.bit_length() - 1, 0)
  var shift = zero_bits * 59 / 196
  var shifted = numerator.mul(power_of_ten(shift))
  proof guess_is_not_too_large(top, bottom, big.bit_size(top), big.bit_size(bottom), shift)
  while shifted.compare(denominator) < 0 {
    invariant shift >= 0 and shifted.value() == top * power(10, shift)

    // So when the loop ends, there's exactly one digit before the point.
    invariant shifted.value() < 10 * bottom

    shifted = shifted.mul(power_of_ten(1))
    shift += 1
  }

  // Rounding 9.99 up makes one digit too many, which goes into the exponent.
  digits = rounded(shifted.mul(power_of_ten(significant - 1)), copy denominator)
  proof rounding_when_shifted(top, bottom, shift, significant)
  proof leading_digits(nearest(top * power(10, shift + significant - 1), bottom), significant)
  with_exponent(digits[..significant], tens + digits.size - significant - shift)
}

fn power_of_ten(exponent: Size) -> Nat {
  claim result.value() == power(10, exponent)

  Nat.from_u64(10).pow(exponent)
}

// The digits of the whole number that's nearest to a quotient.
fn rounded(take dividend: Nat, take divisor: Nat) -> Text {
  spec top = (old dividend).value()
  spec bottom = (old divisor).value()

  proved require bottom > 0

  claim result == decimal(nearest(top, bottom))

  whole = dividend.to_integer().div_rounded(divisor.to_integer(), :half_even)
    else panic("a denominator is never 0")
  proof rounding_is_nearest(whole.value(), top, bottom)
  whole.decimal()
}

// Puts a point before the last `places` digits, if there are any.
fn with_point(digits: Str, places: Size) -> Text {
  proved require are_digits(digits), places < digits.size

  claim has_point(result, digits.size, places, value_of_digits(digits, 10))

  point = digits.size - places
  if places == 0 { digits } else { "{digits[..point]}.{digits[point..]}" }
}

fn with_exponent(digits: Str, tens: Int) -> Text {
  proved require are_digits(digits)

  claim shows_scientific(result, digits.size, value_of_digits(digits, 10), tens)

  "{with_point(digits, digits.size - 1)}e{tens}"
}
