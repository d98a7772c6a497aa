// Reads a probability from text. A cutoff has to come this way or as a fraction, and never as a
// float, since the float 0.05 isn't 1/20.
part of probability

// Why a text isn't a probability. `too_long` holds the limit that it passed.
pub type ParseError = malformed | out_of_range | too_long(Int)

pub ParseError is Shown {
  fn text(self) -> Text {
    match self {
      :malformed => "a probability has to be written like 0.05, 5e-8 or 1/20"
      :out_of_range => "a probability has to be from 0 to 1"
      :too_long(limit) => "a probability's digits and exponent are limited by max_digits, {limit}"
    }
  }
}

// Reads a decimal such as "0.05" or "5e-8", or a fraction such as "1/20", with no rounding.
// `max_digits` limits the digits of each number and the size of the exponent, since a text as short
// as "1e-99999999999" would otherwise fill the memory.
pub fn Probability.parse(text: Str, max_digits: Size = 5_000) -> Probability fails ParseError {
  (top, bottom) = text.cut('/')
  (numerator, denominator) = if bottom is some(digits) {
    (whole_number(top, max_digits), whole_number(digits, max_digits))
  } else {
    decimal_number(text.lower_ascii(), max_digits)
  }

  Probability.of_long(numerator, denominator) else fail :out_of_range
}

// Returns a numerator and a denominator.
fn decimal_number(text: Str, max_digits: Size) -> (Nat, Nat) fails ParseError {
  (mantissa, after_e) = text.cut('e')
  (whole, after_point) = mantissa.cut('.')
  places = after_point else ""
  digits = whole_number("{whole}{places}", max_digits)
  shift = exponent(after_e else "0", max_digits) - places.size
  (digits.mul(power_of_ten(max(shift, 0))), power_of_ten(max(-shift, 0)))
}

fn exponent(text: Str, max_digits: Size) -> Int fails ParseError {
  unsigned = text.strip_prefix("-") else text.trim_prefix("+")
  if not is_digits(unsigned) { fail :malformed }
  size = unsigned.to_int() else fail :too_long(max_digits)
  if size > max_digits { fail :too_long(max_digits) }
  if text.starts_with("-") { -size } else { size }
}

fn whole_number(text: Str, max_digits: Size) -> Nat fails ParseError {
  if not is_digits(text) { fail :malformed }
  Nat.parse_decimal(text, max_digits) else fail :too_long(max_digits)
}

fn is_digits(text: Str) -> Bool {
  not text.is_empty() and text.bytes.all(byte => byte.is_digit())
}
