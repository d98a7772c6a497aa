// Carries only travel far through limbs that are all ones or all zeros.
type Limb = zero | full | other(u64)
type Divisor = u64 where it > 0

fn number_of(limbs: [Limb]) -> Nat {
  Nat.from_limbs(limbs.map(limb => match limb {
    :zero => 0
    :full => u64.max_value()
    :other(value) => value
  }))
}

test "sums agree with big.Nat's" (a: List<Limb>, b: List<Limb>) {
  var tally = Tally.of(number_of(a))
  tally.add(Tally.of(number_of(b)))
  expect tally.limbs == number_of(a).add(number_of(b)).limbs
}

test "a carry goes through the longer number's full limbs" {
  var tally = Tally.of(number_of([:full, :full, :full]))
  tally.add(Tally.of(Nat.from_u64(1)))
  expect tally.limbs == [0, 0, 0, 1]
}

test "comparisons agree with big.Nat's" (a: List<Limb>, b: List<Limb>, shared_top: List<Limb>) {
  left = number_of(a + shared_top)
  right = number_of(b + shared_top)
  expect Tally.of(left).exceeds(Tally.of(right)) == (left.compare(right) > 0)
  expect not Tally.of(left).exceeds(Tally.of(left))
}

fn scales_like_nat(base: Nat, times: u64, over: u64) -> Bool {
  var tally = Tally.of(base.mul(Nat.from_u64(over)))
  tally.scale(times, over)
  tally.limbs == base.mul(Nat.from_u64(times)).limbs
}

test "scaling agrees with big.Nat's" (limbs: List<Limb>, times: u64, over: Divisor) {
  expect scales_like_nat(number_of(limbs), times, over)
}

test "scaling by the extreme factors" {
  times: u64 = each(0, 1, 1 << 63, u64.max_value())
  over: u64 = each(1, 2, 1 << 63, 3 << 62, u64.max_value() - 1, u64.max_value())
  expect scales_like_nat(number_of([:full, :zero, :full, :full]), times, over)
}

test "a division may be exact only after the multiplication" {
  var tally = Tally.of(Nat.from_u64(3).pow(100))
  tally.scale(20, 12)
  expect tally.to_nat() == Nat.from_u64(3).pow(99).mul(Nat.from_u64(5))
}

test "a remainder is always noticed" (limbs: List<Limb>, times: u64, over: Divisor) {
  number = number_of(limbs)
  division = number.mul(Nat.from_u64(times)).div_rem(Nat.from_u64(over)) else panic("0")
  var padded = number.low_limbs(number.limbs.size + 1)
  expect scale_limbs(edit padded, times, over) == division.remainder.is_zero()
}

test "an odd number times its inverse is 1" (n: u64) {
  expect inverse_of_odd(n | 1) *% (n | 1) == 1
}
