// What number a text stands for. Only claims use this.
part of probability

// The number top / bottom. `length` is what `max_digits` limits: the most digits in any one number,
// or the size of the exponent if that's more.
pub spec data Written { top: Int, bottom: Int, length: Int }

// The number that's written as a fraction or a decimal, or none if the text is neither.
pub spec fn written_number(text: Str) -> Written? {
  (top, after_slash) = text.bytes.cut('/')
  bottom = after_slash else return written_decimal(text.lower_ascii().bytes)
  if not are_digits(top) or not are_digits(bottom) { return none }
  Written {
    top: value_of_digits(top, 10),
    bottom: value_of_digits(bottom, 10),
    length: max(top.size, bottom.size),
  }
}

// A decimal is (whole + places / unit) * 10^exponent, where `unit` is 10 for each digit after the
// point.
pub spec fn written_decimal(text: [u8]) -> Written? {
  (mantissa, after_e) = text.cut('e')
  (whole, after_point) = mantissa.cut('.')
  places = after_point else []
  exponent = if after_e is some(signed) { try parsed_int(signed) } else { 0 }
  if not are_digits(whole + places) { return none }
  unit = power(10, places.size)
  Written {
    top: (value_of_digits(whole, 10) * unit + value_of_digits(places, 10))
      * power(10, max(exponent, 0)),
    bottom: unit * power(10, max(-exponent, 0)),
    length: max(whole.size + places.size, max(exponent, -exponent)),
  }
}

pub spec fn are_digits(text: [u8]) -> Bool {
  text.size > 0 and every byte in text { '0' <= byte <= '9' }
}

// Whether `text` is `count` digits that spell `number`, with a point before the last `places` of
// them, unless that's 0.
pub spec fn has_point(text: [u8], count: Int, places: Int, number: Int) -> Bool {
  if places == 0 {
    return text.size == count and are_digits(text) and value_of_digits(text, 10) == number
  }

  point = count - places
  if not 0 < places < count or text.size != count + 1 or text[point] != '.' { return false }
  digits = text[..point] + text[point + 1..]
  are_digits(digits) and value_of_digits(digits, 10) == number
}

// Whether `text` is number / 10^places, with no zero in front but the one in "0.5".
pub spec fn shows_places(text: [u8], places: Int, number: Int) -> Bool {
  number >= 0 and has_point(text, max(decimal(number).size, places + 1), places, number)
}

// Whether `text` is `count` digits that spell `number`, with a point after the first of several.
pub spec fn shows_digits(text: [u8], count: Int, number: Int) -> Bool {
  has_point(text, count, count - 1, number)
}

// Whether `text` is such digits, and then an "e" and this exponent.
pub spec fn shows_scientific(text: [u8], count: Int, number: Int, exponent: Int) -> Bool {
  end = count + Int(count > 1)
  0 <= end <= text.size
    and shows_digits(text[..end], count, number)
    and text[end..] == ['e'] + signed_decimal(exponent)
}

// Whether `text` is the fraction in scientific notation, rounded once to this many digits.
pub spec fn Probability.is_shown_by(self, text: [u8], significant: Int) -> Bool {
  shows_significant(text, significant, @numerator.value(), @denominator.value(), 0)
}

// The same for a fraction of any size, which is first brought down to one digit before the point.
pub spec fn Fraction.is_shown_by(self, text: [u8], significant: Int) -> Bool {
  (top, bottom) = (@numerator.value(), @denominator.value())
  tens = decimal(top / bottom).size - 1
  shows_significant(text, significant, top, bottom * power(10, tens), tens)
}

// Whether `text` is top / bottom * 10^tens, rounded once to `count` digits, where top / bottom is
// under 10. If that carries into one digit more, as 9.99 does to 10.0, the exponent takes it.
pub spec fn shows_significant(text: [u8], count: Int, top: Int, bottom: Int, tens: Int) -> Bool {
  first = first_place(top, bottom)
  number = nearest(top * power(10, first + count - 1), bottom)
  if number == power(10, count) {
    shows_scientific(text, count, number / 10, tens + 1 - first)
  } else {
    shows_scientific(text, count, number, tens - first)
  }
}

// The fraction times 10^places, rounded to the nearest whole number. A tie goes to the even one.
pub spec fn Probability.rounded_to(self, places: Int) -> Int {
  nearest(@numerator.value() * power(10, places), @denominator.value())
}

pub spec fn Fraction.rounded_to(self, places: Int) -> Int {
  nearest(@numerator.value() * power(10, places), @denominator.value())
}

pub spec fn nearest(top: Int, bottom: Int) -> Int {
  if bottom <= 0 { return 0 }
  below = top / bottom
  twice_rest = 2 * (top % bottom)
  if twice_rest > bottom or twice_rest == bottom and below % 2 == 1 { below + 1 } else { below }
}

// How many places after the point a fraction's first significant digit is. It's 0 for 0, and from
// 1 up.
pub spec fn first_place(top: Int, bottom: Int) -> Int {
  decreases max(bottom - top, 0)

  claim result >= 0

  if 0 < top < bottom { 1 + first_place(10 * top, bottom) } else { 0 }
}
