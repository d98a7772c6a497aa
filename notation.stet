// What number a text stands for. Only claims use this.
part of probability

// The number top / bottom. `length` is what `max_digits` limits: the most digits in any one number,
// or the size of the exponent if that's more.
pub spec data Written { top: Int, bottom: Int, length: Int }

// The number that's written as a fraction or a decimal, or none if the text is neither.
pub spec fn written_number(text: Str) -> Written? {
  (top, after_slash) = text.bytes.cut('/')
  bottom = after_slash else return written_decimal(text.lower_ascii().bytes)
  if not are_digits(top) or not are_digits(bottom) { return none }
  Written {
    top: value_of_digits(top, 10),
    bottom: value_of_digits(bottom, 10),
    length: max(top.size, bottom.size),
  }
}

// A decimal is (whole + places / unit) * 10^exponent, where `unit` is 10 for each digit after the
// point.
pub spec fn written_decimal(text: [u8]) -> Written? {
  (mantissa, after_e) = text.cut('e')
  (whole, after_point) = mantissa.cut('.')
  places = after_point else []
  exponent = if after_e is some(signed) { try parsed_int(signed) } else { 0 }
  if not are_digits(whole + places) { return none }
  unit = power(10, places.size)
  Written {
    top: (value_of_digits(whole, 10) * unit + value_of_digits(places, 10))
      * power(10, max(exponent, 0)),
    bottom: unit * power(10, max(-exponent, 0)),
    length: max(whole.size + places.size, max(exponent, -exponent)),
  }
}

pub spec fn are_digits(text: [u8]) -> Bool {
  text.size > 0 and every byte in text { '0' <= byte <= '9' }
}
