// Lemmas about decimal digits, for the proofs in parsing.stet and decimals.stet.
part of probability

proof fn digits_join(high: [u8], low: [u8]) {
  decreases low.size

  claim value_of_digits(high + low, 10)
    == value_of_digits(high, 10) * power(10, low.size) + value_of_digits(low, 10)

  if low.size > 0 {
    digits_join(high, low[..low.size - 1])
    prove (high + low)[..high.size + low.size - 1] == high + low[..low.size - 1]
  }
}

// The point and the exponent can be applied as one shift.
proof fn one_shift(digits: Int, places: Int, exponent: Int) {
  require places >= 0

  spec shift = exponent - places

  claim digits * power(10, max(shift, 0)) * (power(10, places) * power(10, max(-exponent, 0)))
    == digits * power(10, max(exponent, 0)) * power(10, max(-shift, 0))

  big.exponents_add(10, places, max(-exponent, 0))
  big.exponents_add(10, max(shift, 0), places + max(-exponent, 0))
  big.exponents_add(10, max(exponent, 0), max(-shift, 0))
  prove power(10, max(shift, 0)) * (power(10, places) * power(10, max(-exponent, 0)))
    == power(10, max(exponent, 0)) * power(10, max(-shift, 0))
}
