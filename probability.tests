import ./helpers { long_ratio, nat, ratio }

test "only a fraction from 0 to 1 is a probability" {
  (numerator, denominator) = each((1, 0), (0, 0), (3, 2), (-1, 2), (1, -2), (-1, -2))
  expect Probability.of(numerator, denominator) is none
}

test "a fraction is shown in lowest terms" {
  expect ratio(34, 70).fraction() == "17/35"
  expect ratio(0, 9).fraction() == "0/1"
  expect ratio(9, 9).fraction() == "1/1"
  long = nat(7).pow(300)
  expect long_ratio(long.mul(nat(4)), long.mul(nat(6))).fraction() == "2/3"
}

test "small fractions compare as their cross products do" (a: u8, b: u8, c: u8, d: u8) {
  left = Probability.of(min(a, b), max(a, b)) else return
  right = Probability.of(min(c, d), max(c, d)) else return
  expect left.compare(right) == (Int(min(a, b)) * max(c, d) - Int(min(c, d)) * max(a, b)).sign()
}

test "fractions that agree for 400 digits are told apart" {
  long = nat(10).pow(400)
  third = long_ratio(long, long.mul(nat(3)))
  just_above = long_ratio(long.add(nat(1)), long.mul(nat(3)))
  expect third.compare(ratio(1, 3)) == 0
  expect just_above.compare(ratio(1, 3)) == 1 and ratio(1, 3).compare(just_above) == -1
}
