// Lemmas about decimal digits, for the proofs in parsing.stet and decimals.stet.
part of probability

proof fn digits_join(high: [u8], low: [u8]) {
  decreases low.size

  claim value_of_digits(high + low, 10)
    == value_of_digits(high, 10) * power(10, low.size) + value_of_digits(low, 10)

  if low.size > 0 { digits_join(high, low[..low.size - 1]) }
}

// The point and the exponent can be applied as one shift.
proof fn one_shift(digits: Int, places: Int, exponent: Int) {
  require places >= 0

  spec shift = exponent - places

  claim digits * power(10, max(shift, 0)) * (power(10, places) * power(10, max(-exponent, 0)))
    == digits * power(10, max(exponent, 0)) * power(10, max(-shift, 0))

  big.exponents_add(10, max(shift, 0), places + max(-exponent, 0))
}

proof fn rounding_is_nearest(quotient: Int, top: Int, bottom: Int) {
  require 0 <= top, 0 < bottom, big.is_rounded_quotient(quotient, top, bottom, :half_even)

  claim quotient == nearest(top, bottom) and quotient >= 0
}

proof fn digit_count(n: Int, count: Int) {
  require 0 <= n, 1 <= count
  decreases count

  claim (decimal(n).size <= count) == (n < power(10, count))

  if count > 1 and n >= 10 { digit_count(n / 10, count - 1) }
}

proof fn decimal_is_digits(n: Int) {
  require 0 <= n
  decreases n

  claim are_digits(decimal(n)) and value_of_digits(decimal(n), 10) == n

  if n >= 10 { decimal_is_digits(n / 10) }
}

proof fn zeros_are_zero(digits: [u8]) {
  require every digit in digits { digit == '0' }
  decreases digits.size

  claim value_of_digits(digits, 10) == 0

  if digits.size > 0 { zeros_are_zero(digits[..digits.size - 1]) }
}

proof fn digits_are_characters(digits: [u8]) {
  require every digit in digits { '0' <= digit <= '9' }
  decreases digits.size

  claim digits.char_count() == digits.size

  if digits.size > 0 { digits_are_characters(digits[..digits.size - 1]) }
}

proof fn padding_keeps_value(n: Int, width: Int) {
  require 0 <= n, 1 <= width

  spec padded = decimal(n).pad_start(width, '0')

  claim padded.size == max(decimal(n).size, width)
  claim are_digits(padded) and value_of_digits(padded, 10) == n

  // The digits after the padding stand for n.
  decimal_is_digits(n)
  digits_are_characters(decimal(n))
  spec zeros = repeated_byte('0', max(width - decimal(n).size, 0))
  zeros_are_zero(zeros)
  digits_join(zeros, decimal(n))
}

// A number from 10^(count - 1) to 10^count has `count` digits, but for the last, which has one
// more.
proof fn leading_digits(n: Int, count: Int) {
  require 1 <= count, power(10, count - 1) <= n <= power(10, count)

  spec is_carried = n == power(10, count)

  claim decimal(n).size == count + Int(is_carried)
  claim are_digits(decimal(n)[..count])
  claim value_of_digits(decimal(n)[..count], 10) == if is_carried { n / 10 } else { n }

  digit_count(n, count)
  digit_count(n, count + 1)
  if count > 1 { digit_count(n, count - 1) }
}

proof fn power_of_power(base: Int, m: Int, n: Int) {
  require 0 <= m, 0 <= n
  decreases n

  claim power(base, m * n) == power(power(base, m), n)

  if n > 0 {
    power_of_power(base, m, n - 1)
    big.exponents_add(base, m, m * (n - 1))
  }
}

proof fn power_keeps_order(a: Int, b: Int, n: Int) {
  require 0 < a, 0 < b, 1 <= n
  decreases n

  claim (power(a, n) <= power(b, n)) == (a <= b)

  if n > 1 { power_keeps_order(a, b, n - 1) }
}

proof fn ten_to_the_59() { claim power(10, 59) <= power(2, 196) }

proof fn tens_within_twos(tens: Int, twos: Int) {
  require 0 <= tens, 196 * tens <= 59 * twos

  claim power(10, tens) <= power(2, twos)

  // (10^tens)^59 = (10^59)^tens <= (2^196)^tens <= (2^twos)^59
  ten_to_the_59()
  power_of_power(10, tens, 59)
  power_of_power(10, 59, tens)
  if tens > 0 { power_keeps_order(power(10, 59), power(2, 196), tens) }
  power_of_power(2, 196, tens)
  big.power_of_two_is_monotonic(196 * tens, twos * 59)
  power_of_power(2, twos, 59)
  power_keeps_order(power(10, tens), power(2, twos), 59)
}

// The shift that the lengths give doesn't pass the first significant digit.
proof fn guess_is_not_too_large(
  top: Int,
  bottom: Int,
  top_bits: Int,
  bottom_bits: Int,
  shift: Int,
) {
  require 0 < top < 10 * bottom,
    0 <= top_bits,
    top < power(2, top_bits),
    power(2, bottom_bits - 1) <= bottom
  require 0 <= 196 * shift <= 59 * max(bottom_bits - top_bits - 1, 0)

  claim shift == 0 or top * power(10, shift) <= bottom

  if shift > 0 {
    tens_within_twos(shift, bottom_bits - top_bits - 1)
    big.exponents_add(2, top_bits, bottom_bits - top_bits - 1)
  }
}

proof fn first_place_is(top: Int, bottom: Int, shift: Int) {
  require 0 < top, 0 <= shift, bottom <= top * power(10, shift) < 10 * bottom
  decreases shift

  claim first_place(top, bottom) == shift

  if shift > 0 { first_place_is(10 * top, bottom, shift - 1) }
}

// With its first significant digit before the point, a fraction rounds to `significant` digits, or
// else up to the next power of ten.
proof fn rounding_when_shifted(top: Int, bottom: Int, shift: Int, significant: Int) {
  spec shifted = top * power(10, shift)
  spec unit = power(10, significant - 1)

  require 0 <= shift, 1 <= significant, bottom <= shifted < 10 * bottom

  claim first_place(top, bottom) == shift
  claim nearest(top * power(10, shift + significant - 1), bottom) == nearest(shifted * unit, bottom)
  claim unit <= nearest(shifted * unit, bottom) <= power(10, significant)

  // The shift finds the first digit.
  first_place_is(top, bottom, shift)

  // Shifting by that and then by the other digits is one shift by both.
  big.exponents_add(10, shift, significant - 1)
}

proof fn fraction_reads_back(text: Str, top: Int, bottom: Int) {
  require 0 <= top, 0 <= bottom, text.bytes == decimal(top) + ['/'] + decimal(bottom)

  claim written_number(text) is some(number) and number.top == top and number.bottom == bottom
}
