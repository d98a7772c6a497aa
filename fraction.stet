// A fraction that can be over 1. It's written by the same code as a probability is.
part of probability

// A number from 0 up. It isn't kept in lowest terms.
pub type Fraction { pub readonly numerator: Nat, pub readonly denominator: Nat }
  claim 0 < @denominator.value()

internal fn Fraction.of_long(take numerator: Nat, take denominator: Nat) -> Fraction {
  proved require denominator.value() > 0

  claim result.numerator.value() == (old numerator).value()
  claim result.denominator.value() == (old denominator).value()

  Fraction { numerator, denominator }
}

// Whether this is exactly top / bottom, for use in claims.
pub spec fn Fraction.is_fraction(self, top: Int, bottom: Int) -> Bool {
  bottom > 0 and @numerator.value() * bottom == top * @denominator.value()
}

// In a string, a fraction has six significant digits, as in 6.50794e1.
pub Fraction is Shown {
  fn text(self) -> Text {
    claim @is_shown_by(result, 6)

    @scientific(6)
  }
}

// Returns the fraction in lowest terms, such as "4100/63" or "4/1".
pub fn Fraction.fraction(self) -> Text {
  claim written_number(result) is some(number) and @is_fraction(number.top, number.bottom)

  lowest_terms(@numerator, @denominator)
}

// Returns the fraction with this many digits after the point, such as "65.08". It's rounded to the
// nearest, and a tie goes to the even digit.
pub fn Fraction.decimal(self, places: Size) -> Text {
  claim shows_places(result, places, @rounded_to(places))

  fixed_point(@numerator, @denominator, places)
}

// Returns the fraction with this many significant digits, such as "6.51e1". It's rounded as
// `decimal` does, and shows as zero only if it is zero.
pub fn Fraction.scientific(self, significant: Digits) -> Text {
  claim @is_shown_by(result, significant)

  whole = quotient(@numerator, @denominator)
  tens = whole.decimal().size - 1
  proof digit_count(whole.value(), tens + 1)
  scientific_form(@numerator, @denominator.mul(power_of_ten(tens)), tens, significant)
}
