import ./helpers { long_ratio, nat, ratio }

test "only a fraction from 0 to 1 is a probability" {
  (numerator, denominator) = each((1, 0), (0, 0), (3, 2), (-1, 2), (1, -2), (-1, -2))
  expect Probability.of(numerator, denominator) is none
}

test "a fraction is shown in lowest terms" {
  expect ratio(34, 70).fraction() == "17/35"
  expect ratio(0, 9).fraction() == "0/1"
  expect ratio(9, 9).fraction() == "1/1"
  long = nat(7).pow(300)
  expect long_ratio(long.mul(nat(4)), long.mul(nat(6))).fraction() == "2/3"
}

test "small fractions compare as their cross products do" (a: u8, b: u8, c: u8, d: u8) {
  left = Probability.of(min(a, b), max(a, b)) else return
  right = Probability.of(min(c, d), max(c, d)) else return
  expect left.compare(right) == (Int(min(a, b)) * max(c, d) - Int(min(c, d)) * max(a, b)).sign()
}

test "fractions that agree for 400 digits are told apart" {
  long = nat(10).pow(400)
  third = long_ratio(long, long.mul(nat(3)))
  just_above = long_ratio(long.add(nat(1)), long.mul(nat(3)))
  expect third.compare(ratio(1, 3)) == 0
  expect just_above.compare(ratio(1, 3)) == 1 and ratio(1, 3).compare(just_above) == -1
}

test "decimals are rounded to the nearest, and ties to even" {
  (numerator, denominator, places, text) = each(
    (17, 35, 4, "0.4857"),
    (2, 3, 20, "0.66666666666666666667"),
    (1, 8, 2, "0.12"),
    (3, 8, 2, "0.38"),
    (1, 2, 0, "0"),
    (2, 3, 0, "1"),
    (9999, 10_000, 3, "1.000"),
    (1, 10_000, 3, "0.000"),
    (1, 10_000, 6, "0.000100"),
    (0, 1, 2, "0.00"),
  )

  expect ratio(numerator, denominator).decimal(places) == text
}

test "scientific notation keeps the significant digits" {
  (numerator, denominator, significant, text) = each(
    (17, 35, 4, "4.857e-1"),
    (1, 1, 3, "1.00e0"),
    (0, 1, 3, "0.00e0"),
    (1, 1000, 1, "1e-3"),
    (1, 8, 2, "1.2e-1"),
    (9994, 1_000_000, 3, "9.99e-3"),
    (9995, 1_000_000, 3, "1.00e-2"),
    (9999, 10_000, 1, "1e0"),
  )

  expect ratio(numerator, denominator).scientific(significant) == text
}

test "the exponent is right on both sides of each power of ten" {
  for zeros in 1..400 {
    power = nat(10).pow(zeros + 3)
    expect long_ratio(nat(999), power).scientific(4) == "9.990e-{zeros + 1}"
    expect long_ratio(nat(1000), power).scientific(4) == "1.000e-{zeros}"
    expect long_ratio(nat(1001), power).scientific(4) == "1.001e-{zeros}"
  }
}

test "a digit 500 places down breaks a tie" {
  long = nat(10).pow(500)
  expect long_ratio(long.add(nat(1)), long.mul(nat(8))).decimal(2) == "0.13"
  expect long_ratio(long.add(nat(1)), long.mul(nat(8))).scientific(2) == "1.3e-1"
}

expect "{ratio(17, 35)}" == "4.85714e-1"
