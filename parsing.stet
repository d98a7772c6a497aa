// Reads a probability from text. A cutoff has to come this way or as a fraction, and never as a
// float, since the float 0.05 isn't 1/20.
part of probability

// Why a text isn't a probability. `too_long` holds the limit that it passed.
pub type ParseError = malformed | out_of_range | too_long(Int)

pub ParseError is Shown {
  fn text(self) -> Text {
    match self {
      :malformed => "a probability has to be written like 0.05, 5e-8 or 1/20"
      :out_of_range => "a probability has to be from 0 to 1"
      :too_long(limit) => "a probability's digits and exponent are limited by max_digits, {limit}"
    }
  }
}

// Reads a decimal such as "0.05" or "5e-8", or a fraction such as "1/20", with no rounding.
// `max_digits` limits the digits of each number and the size of the exponent, since a text as short
// as "1e-99999999999" would otherwise fill the memory.
pub fn Probability.parse(text: Str, max_digits: Size = 5_000) -> Probability fails ParseError {
  spec written = written_number(text)

  claim succeeds
    == (written is some(number)
      and number.length <= max_digits
      and 0 < number.bottom
      and number.top <= number.bottom)
  claim if succeeds {
    written is some(number) and result.is_fraction(number.top, number.bottom)
  }

  (top, bottom) = text.cut('/')
  (numerator, denominator) = if bottom is some(digits) {
    (whole_number(top, max_digits), whole_number(digits, max_digits))
  } else {
    decimal_number(text.lower_ascii(), max_digits)
  }

  Probability.of_long(numerator, denominator) else fail :out_of_range
}

// Returns a numerator and a denominator.
fn decimal_number(text: Str, max_digits: Size) -> (Nat, Nat) fails ParseError {
  spec written = written_decimal(text)

  claim succeeds == (written is some(number) and number.length <= max_digits)
  claim if succeeds {
    written is some(number)
      and number.bottom > 0
      and result.1.value() > 0
      and result.0.value() * number.bottom == number.top * result.1.value()
  }

  (mantissa, after_e) = text.cut('e')
  (whole, after_point) = mantissa.cut('.')
  places = after_point else ""
  digits = whole_number("{whole}{places}", max_digits)
  shift = exponent(after_e else "0", max_digits) - places.size
  spec tens = shift + places.size
  proof digits_join(whole, places)
  proof one_shift(digits.value(), places.size, tens)
  prove digits.value() == value_of_digits(whole.bytes + places.bytes, 10)
  prove digits.value()
    == value_of_digits(whole, 10) * power(10, places.size) + value_of_digits(places, 10)
  prove tens == if after_e is some(signed) { parsed_int(signed) else 0 } else { 0 }
  prove written is some(number)
    and number.top
      == (value_of_digits(whole, 10) * power(10, places.size) + value_of_digits(places, 10))
        * power(10, max(tens, 0))
  prove written is some(number)
    and number.top == digits.value() * power(10, max(tens, 0))
    and number.bottom == power(10, places.size) * power(10, max(-tens, 0))
  zeros = Size.of(max(-shift, 0)) else panic("max_digits allows a number too long for any memory")
  (digits.mul(power_of_ten(max(shift, 0))), power_of_ten(zeros))
}

fn exponent(text: Str, max_digits: Size) -> Int fails ParseError {
  claim succeeds == (parsed_int(text) is some(number) and -max_digits <= number <= max_digits)
  claim if succeeds { parsed_int(text) == result }

  unsigned = text.strip_prefix("-") else text.trim_prefix("+")
  if not is_digits(unsigned) { fail :malformed }
  size = unsigned.to_int() else fail :too_long(max_digits)
  if size > max_digits { fail :too_long(max_digits) }
  if text.starts_with("-") { -size } else { size }
}

fn whole_number(text: Str, max_digits: Size) -> Nat fails ParseError {
  claim succeeds == (are_digits(text) and text.size <= max_digits)
  claim if succeeds { result.value() == value_of_digits(text, 10) }

  if not is_digits(text) { fail :malformed }
  Nat.parse_decimal(text, max_digits) else fail :too_long(max_digits)
}

fn is_digits(text: Str) -> Bool {
  claim result == are_digits(text)

  not text.is_empty() and text.bytes.all(byte => byte.is_digit())
}
