// Lemmas about comparing probabilities, for the proofs in probability.stet.
part of probability

// If `a` is below `c`, then any `b` is above `a` or below `c`.
pub proof fn order_is_transitive(a: Probability, b: Probability, c: Probability) {
  claim not a.is_below(c) or a.is_below(b) or b.is_below(c)
}

proof fn truncation_keeps_order(a: Probability, b: Probability, places: Int) {
  claim if a.truncated(places) < b.truncated(places) {
    a.distance() * b.denominator.value() < b.distance() * a.denominator.value()
  }

  // a's distance < between / unit <= b's distance
  spec unit = power(2, places)
  spec between = b.truncated(places)
  big.at_most_quotient(between, a.distance() * unit, a.denominator.value())
}

// Two fractions that have the same 63 leading bits are a near tie.
proof fn same_truncation_is_near(a: Probability, b: Probability, places: Int) {
  require a.is_over_half == b.is_over_half, a.truncated(places) == b.truncated(places)
  require a.truncated(places) >= 1 << 62 or a.distance() == 0 and b.distance() == 0

  claim not a.is_far_from(b)

  if a.distance() > 0 and b.distance() > 0 {
    spec unit = power(2, places)
    spec (a_bottom, b_bottom) = (a.denominator.value(), b.denominator.value())
    same_quotient_is_near(a.distance(), a_bottom, b.distance(), b_bottom, unit)
    same_quotient_is_near(b.distance(), b_bottom, a.distance(), a_bottom, unit)
  }
}

proof fn same_quotient_is_near(a: Int, a_bottom: Int, b: Int, b_bottom: Int, unit: Int) {
  spec shared = a * unit / a_bottom

  require 0 < a, 0 < a_bottom, 0 < b, 0 < b_bottom, 0 < unit
  require shared == b * unit / b_bottom, shared >= 1 << 62

  claim (b * a_bottom - a * b_bottom) * (1 << 62) <= a * b_bottom

  prove shared * a_bottom <= a * unit
}

proof fn leading_fits(top: Int, bottom: Int, places: Int) {
  spec top_bits = big.bit_size(top)
  spec bottom_bits = big.bit_size(bottom)
  spec unit = power(2, places)

  require 0 <= top, 0 < bottom, 0 <= places, places == 63 + bottom_bits - top_bits

  claim top * unit / bottom < 1 << 64
  claim top * unit / bottom >= 1 << 62 or top == 0

  big.bit_size_upper_bound(top)
  big.bit_size_lower_bound(bottom)
  big.exponents_add(2, top_bits, places)
  big.exponents_add(2, 64, bottom_bits - 1)
}

proof fn shifting_divides(word: u64, bits: Size) {
  claim word / power(2, bits) == if bits < 64 { word >> bits } else { 0 }

  big.power_of_two_is_shift(min(bits, 64))

  // From 64 bits on, the divisor is over any word.
  big.power_of_two_is_monotonic(min(bits, 64), bits)
}

proof fn truncating_twice(top: Int, bottom: Int, places: Int, dropped: Int) {
  require 0 <= top, 0 < bottom, 0 <= places, 0 <= dropped

  claim top * power(2, places + dropped) / bottom / power(2, dropped)
    == top * power(2, places) / bottom

  big.exponents_add(2, places, dropped)
  big.division_by_product(top * power(2, places + dropped), bottom, power(2, dropped))
}
