import ./helpers { long_ratio, nat, ratio }

test "only a fraction from 0 to 1 is a probability" {
  (numerator, denominator) = each((1, 0), (0, 0), (3, 2), (-1, 2), (1, -2), (-1, -2))
  expect Probability.of(numerator, denominator) is none
}

test "a fraction is shown in lowest terms" {
  expect ratio(34, 70).fraction() == "17/35"
  expect ratio(0, 9).fraction() == "0/1"
  expect ratio(9, 9).fraction() == "1/1"
  long = nat(7).pow(300)
  expect long_ratio(long.mul(nat(4)), long.mul(nat(6))).fraction() == "2/3"
}

test "a fraction's two numbers have no common factor" (a: u32, b: u32, factor: u16) {
  (top, bottom) = (Int(min(a, b)), Int(max(a, b)))
  p = Probability.of(top * factor, bottom * factor) else return
  expect p.fraction() == "{top / top.gcd(bottom)}/{bottom / top.gcd(bottom)}"
}

test "small fractions compare as their cross products do" (a: u8, b: u8, c: u8, d: u8) {
  left = Probability.of(min(a, b), max(a, b)) else return
  right = Probability.of(min(c, d), max(c, d)) else return
  expect left.compare(right) == (Int(min(a, b)) * max(c, d) - Int(min(c, d)) * max(a, b)).sign()
}

test "tiny fractions compare as their cross products do" (
  a: u8,
  b: u8,
  shift: u8,
  other_shift: u8,
) {
  left = long_ratio(nat(a), nat(255).shl(shift))
  right = long_ratio(nat(b), nat(257).shl(other_shift))
  expect left.compare(right) == nat(a).mul(right.denominator).compare(nat(b).mul(left.denominator))
}

test "fractions near 1 compare as their cross products do" (
  a: u8,
  b: u8,
  shift: u8,
  other_shift: u8,
) {
  left = short_of_one(a, nat(255).shl(shift))
  right = short_of_one(b, nat(257).shl(other_shift))
  expect left.compare(right) == nat(b).mul(left.denominator).compare(nat(a).mul(right.denominator))
  expect left.compare(Probability.one()) == -Int(a).sign()
}

fn short_of_one(gap: Int, denominator: Nat) -> Probability {
  long_ratio(denominator.checked_sub(nat(gap)) else panic("too wide a gap"), denominator)
}

test "fractions on both sides of a half are told apart" {
  long = nat(10).pow(400)
  odd = long.add(long).add(nat(1))
  rising = [long_ratio(long, odd), ratio(1, 2), long_ratio(long.add(nat(1)), odd)]
  (i, j) = (each(0..3), each(0..3))
  expect rising[i].compare(rising[j]) == (i - j).sign()
}

test "fractions that agree for 400 digits are told apart" {
  long = nat(10).pow(400)
  third = long_ratio(long, long.mul(nat(3)))
  just_above = long_ratio(long.add(nat(1)), long.mul(nat(3)))
  expect third.compare(ratio(1, 3)) == 0 and third.compare(just_above) == -1
  expect just_above.compare(ratio(1, 3)) == 1 and ratio(1, 3).compare(just_above) == -1
}

test "decimals are rounded to the nearest, and ties to even" {
  (numerator, denominator, places, text) = each(
    (17, 35, 4, "0.4857"),
    (2, 3, 20, "0.66666666666666666667"),
    (1, 8, 2, "0.12"),
    (3, 8, 2, "0.38"),
    (1, 2, 0, "0"),
    (2, 3, 0, "1"),
    (9999, 10_000, 3, "1.000"),
    (1, 10_000, 3, "0.000"),
    (1, 10_000, 6, "0.000100"),
    (0, 1, 2, "0.00"),
  )

  expect ratio(numerator, denominator).decimal(places) == text
}

test "scientific notation keeps the significant digits" {
  (numerator, denominator, significant, text) = each(
    (17, 35, 4, "4.857e-1"),
    (1, 1, 3, "1.00e0"),
    (0, 1, 3, "0.00e0"),
    (1, 1000, 1, "1e-3"),
    (1, 8, 2, "1.2e-1"),
    (9994, 1_000_000, 3, "9.99e-3"),
    (9995, 1_000_000, 3, "1.00e-2"),
    (9999, 10_000, 1, "1e0"),
  )

  expect ratio(numerator, denominator).scientific(significant) == text
}

test "the exponent is right on both sides of each power of ten" {
  for zeros in 1..400 {
    power = nat(10).pow(zeros + 3)
    expect long_ratio(nat(999), power).scientific(4) == "9.990e-{zeros + 1}"
    expect long_ratio(nat(1000), power).scientific(4) == "1.000e-{zeros}"
    expect long_ratio(nat(1001), power).scientific(4) == "1.001e-{zeros}"
  }
}

test "the exponent is right where the first guess at it falls several short" {
  power = nat(10).pow(120_003)
  expect long_ratio(nat(999), power).scientific(4) == "9.990e-120001"
  expect long_ratio(nat(1000), power).scientific(4) == "1.000e-120000"
}

test "a digit 500 places down breaks a tie" {
  long = nat(10).pow(500)
  expect long_ratio(long.add(nat(1)), long.mul(nat(8))).decimal(2) == "0.13"
  expect long_ratio(long.add(nat(1)), long.mul(nat(8))).scientific(2) == "1.3e-1"
}

expect "{ratio(17, 35)}" == "4.85714e-1"

test "a cutoff is read exactly, however it's written" {
  text = each("0.05", ".05", "0.0500", "5e-2", "5.E-02", "0.005e+1", "0.0005e2", "1/20", "05/100")
  expect Probability.parse(text).fraction() == "1/20"
}

expect Probability.parse("0").fraction() == "0/1"
expect Probability.parse("1.000").fraction() == "1/1"

test "text that isn't a number is refused" {
  text = each(
    "",
    ".",
    "e-2",
    "5e",
    "5e-",
    "5e-+2",
    "0,05",
    "0.0.5",
    " 0.05",
    "-0.05",
    "5%",
    "1/",
    "0.5/2",
    "1/2/3",
    "nan",
  )
  expect Probability.parse(text) fails :malformed
}

test "a number that isn't from 0 to 1 is refused" {
  expect Probability.parse(
    each("5", "1.00000000000000000001", "1e1", "3/2", "0/0")
  ) fails :out_of_range
}

test "the caller can raise the limit on length" {
  expect Probability.parse("1e-5000").scientific(1) == "1e-5000"
  expect Probability.parse(each("1e-5001", "1e5001", "1e-99999999999999999999")) fails :too_long(
    5000
  )
  expect Probability.parse("0.0001", max_digits: 4) fails :too_long(4)
  expect Probability.parse("1e-5001", max_digits: 6000).scientific(1) == "1e-5001"
}

test "what's written reads back, within half of its last digit" (a: u32, b: u32, places: u8) {
  p = Probability.of(min(a, b), max(a, b)) else return
  expect Probability.parse(p.fraction()).compare(p) == 0
  for text in [p.decimal(places), p.scientific(Int(places) + 1)] {
    // Parsing leaves the fraction unreduced, so the last digit is worth 1 / shown.denominator.
    shown = Probability.parse(text)
    error = shown.numerator.mul(p.denominator)
      .to_integer()
      .sub(p.numerator.mul(shown.denominator).to_integer())
    expect error.magnitude.mul(nat(2)).compare(p.denominator) <= 0
  }
}

fn refusal(text: Str) -> Text {
  _ = Probability.parse(text) catch e { return "{e}" }
  "accepted"
}

expect refusal("5%") == "a probability has to be written like 0.05, 5e-8 or 1/20"
expect refusal("3/2") == "a probability has to be from 0 to 1"
expect "{ParseError.too_long(9)}".ends_with("limited by max_digits, 9")

fn fraction_of(numerator: Int, denominator: Int) -> Fraction {
  Fraction.of_long(nat(numerator), nat(denominator))
}

test "a fraction over 1 is shown in lowest terms" {
  expect fraction_of(4_100_000, 63_000).fraction() == "4100/63"
  expect fraction_of(80, 20).fraction() == "4/1"
}

test "a fraction over 1 is rounded to the nearest, and ties to even" {
  (numerator, denominator, places, text) = each(
    (4100, 63, 2, "65.08"),
    (5, 4, 1, "1.2"),
    (7, 4, 1, "1.8"),
    (7, 4, 0, "2"),
    (25, 2, 0, "12"),
    (19_999, 2000, 3, "10.000"),
    (199, 2, 0, "100"),
    (20_000, 1, 2, "20000.00"),
  )

  expect fraction_of(numerator, denominator).decimal(places) == text
}

test "a fraction over 1 has an exponent from 0 up" {
  (numerator, denominator, significant, text) = each(
    (4100, 63, 3, "6.51e1"),
    (5, 4, 2, "1.2e0"),
    (9994, 1000, 3, "9.99e0"),
    (9995, 1000, 3, "1.00e1"),
    (10, 1, 1, "1e1"),
    (250, 1, 1, "2e2"),
    (350, 1, 1, "4e2"),
    (999, 1, 2, "1.0e3"),
    (20_000, 1, 7, "2.000000e4"),
  )

  expect fraction_of(numerator, denominator).scientific(significant) == text
}

expect "{fraction_of(4100, 63)}" == "6.50794e1"

test "a fraction up to 1 is shown just as that probability is" (a: u32, b: u32, places: u8) {
  p = Probability.of(min(a, b), max(a, b)) else return
  same = fraction_of(min(a, b), max(a, b))
  expect same.fraction() == p.fraction() and "{same}" == "{p}"
  expect same.decimal(places) == p.decimal(places)
  expect same.scientific(Int(places) + 1) == p.scientific(Int(places) + 1)
}

test "a power of ten changes only the exponent" (a: u32, b: u32, tens: u8, places: u8) {
  if min(a, b) == 0 { return }
  plain = ratio(min(a, b), max(a, b)).scientific(Int(places) + 1)
  (digits, after_e) = plain.cut('e')
  exponent = after_e?.to_int() else panic("no exponent")
  larger = Fraction.of_long(nat(min(a, b)).mul(nat(10).pow(tens)), nat(max(a, b)))
  expect larger.scientific(Int(places) + 1) == "{digits}e{exponent + tens}"
}
