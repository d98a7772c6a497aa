// A long integer that's changed in place. big.Nat allocates each result, and divides by the slow
// general method, which would take most of a test's time.
part proofs/tally

import big { Nat, limbs_value, place_value }
import u128 { U128, mul_wide }

// The limbs are digits in base 2^64, lowest first, with no zeros at the top.
pub type Tally { limbs: List<u64> }
  claim @limbs.size == 0 or @limbs[@limbs.size - 1] != 0

pub spec fn Tally.value(self) -> Int {
  claim result >= 0

  limbs_value(@limbs)
}

// The product of some words, for use in claims.
pub spec fn product_value(words: [u64]) -> Int {
  claim result >= 0

  if words.size == 0 {
    1
  } else {
    product_value(words[..words.size - 1]) * words[words.size - 1]
  }
}

pub fn Tally.zero() -> Tally {
  claim result.value() == 0

  Tally { limbs: [] }
}

pub fn Tally.of(number: Nat) -> Tally {
  claim result.value() == number.value()

  Tally { limbs: number.limbs }
}

// Returns the product of some numbers, none of which is 0.
pub fn Tally.product_of(factors: [u64]) -> Tally {
  proved require every factor in factors { factor != 0 }

  claim result.value() == product_value(factors)

  var limbs = List<u64>()
  limbs.reserve(factors.size + 1)
  limbs.push(1)
  for factor in factors {
    carry = multiply_limbs(edit limbs, factor)
    proof big.value_after_push(limbs, carry)
    if carry != 0 { limbs.push(carry) }
  }

  Tally { limbs }
}

// Returns the carry out of the last limb.
inline fn multiply_limbs(edit limbs: [u64], factor: u64) -> u64 {
  claim limbs_value(limbs) + weight(limbs.size) * result == limbs_value(old limbs) * factor
  claim if limbs.size > 0 and old limbs[limbs.size - 1] != 0 and factor != 0 {
    result != 0 or limbs[limbs.size - 1] != 0
  }

  var carry: u64 = 0
  for i in 0..limbs.size {
    // The limbs so far, with the carry above them, are the old ones times the factor.
    invariant limbs_value(limbs[..i]) + weight(i) * carry == limbs_value((old limbs)[..i]) * factor

    product = plus(mul_wide(limbs[i], factor), carry)
    limbs[i] = product.low
    proof big.prefix_value_step(limbs, i)
    proof big.prefix_value_step(old limbs, i)
    proof big.limb_and_carry_value(i, product.low, product.high, (old limbs)[i] * factor + carry)
    carry = product.high
  }

  carry
}

pub fn Tally.to_nat(self) -> Nat {
  claim result.value() == @value()

  Nat.from_limbs(@limbs)
}

pub fn Tally.exceeds(self, other: Tally) -> Bool {
  claim result == (@value() > other.value())

  proof longer_is_larger(@limbs, other.limbs)
  proof longer_is_larger(other.limbs, @limbs)
  if @limbs.size != other.limbs.size { return @limbs.size > other.limbs.size }
  for i in reverse 0..@limbs.size {
    proof top_difference_decides(@limbs, other.limbs, i)
    proof top_difference_decides(other.limbs, @limbs, i)
    if @limbs[i] != other.limbs[i] { return @limbs[i] > other.limbs[i] }
  }

  false
}

pub fn Tally.add(edit self, other: Tally) {
  claim @value() == (old self).value() + other.value()

  size = other.limbs.size
  @limbs.grow_to(size, 0)
  proof zeros_on_top(@limbs, (old @limbs).size)
  proof split_value(@limbs, size)
  carries = add_limbs(edit @limbs[..size], other.limbs)
  proof split_value(@limbs, size)
  if not carries { return }
  for i in size..@limbs.size {
    invariant limbs_value(@limbs) + weight(i) == (old self).value() + other.value()

    proof big.value_after_store(@limbs, i, @limbs[i] +% 1)
    proof big.limb_place_value(i)
    @limbs[i] = @limbs[i] +% 1
    if @limbs[i] != 0 { return }
  }

  proof big.value_after_push(@limbs, 1)
  @limbs.push(1)
}

// Returns true if there's a carry out of the last limb.
fn add_limbs(edit sum: [u64], addend: [u64]) -> Bool {
  require sum.size == addend.size

  claim limbs_value(sum) + (if result { weight(sum.size) } else { 0 })
    == limbs_value(old sum) + limbs_value(addend)
  claim if sum.size > 0 and addend[sum.size - 1] != 0 { result or sum[sum.size - 1] != 0 }

  var carry: u64 = 0
  for i in 0..sum.size {
    invariant carry <= 1 and sum[i..] == (old sum)[i..]
    invariant limbs_value(sum[..i]) + weight(i) * carry
      == limbs_value((old sum)[..i]) + limbs_value(addend[..i])

    wide = plus(plus(U128 { low: sum[i] }, addend[i]), carry)
    sum[i] = wide.low
    proof big.prefix_value_step(sum, i)
    proof big.limb_and_carry_value(i, wide.low, wide.high, (old sum)[i] + addend[i] + carry)
    carry = wide.high
  }

  carry != 0
}

// Multiplies by `times` and divides by `over`, in one pass. Callers have to prove that the division
// is exact.
pub fn Tally.scale(edit self, times: u64, over: u64) {
  require over > 0
  proved require @value() * times % over == 0

  claim @value() * over == (old self).value() * times

  proof big.value_after_push(@limbs, 0)
  @limbs.push(0)
  is_exact = scale_limbs(edit @limbs, times, over)

  // So the panic can't be reached.
  prove is_exact
  if not is_exact { panic("a division that should be exact left a remainder") }
  while @limbs.last() == 0 {
    proof big.prefix_value_step(@limbs, @limbs.size - 1)
    _ = @limbs.pop()
  }
}

// This is Jebelean's exact division. It goes from the lowest limb up, as multiplication does, and
// gets each limb of the quotient by multiplying by the inverse of the divisor's odd part. The
// divisor's twos are shifted out one limb behind. The top limb has to be 0, to hold the product.
fn scale_limbs(edit limbs: [u64], times: u64, over: u64) -> Bool {
  require limbs.size > 0, over > 0
  proved require limbs[limbs.size - 1] == 0

  spec scaled = limbs_value(old limbs) * times

  claim result == (scaled % over == 0)
  claim if result { limbs_value(limbs) * over == scaled }

  twos = over.trailing_zeros()
  odd = over >> twos
  inverse = inverse_of_odd(odd)
  proof odd_part(over)

  first = mul_wide(limbs[0], times)
  lowest = first.low *% inverse
  var carry = first.high, borrow = lowest.mul_high(odd), previous = lowest

  // The quotient's digits so far, before the twos are shifted out.
  spec var digits: List<u64> = [lowest]
  spec unit = 1 << twos
  proof digit_divides(first.low, 0, odd, inverse)
  for i in 1..limbs.size {
    invariant limbs[i..] == (old limbs)[i..] and digits.size == i
    invariant if (old limbs)[i - 1] == 0 { carry == 0 }

    // The digits times `odd` are the product so far, but for what's carried and borrowed.
    invariant limbs_value(digits) * odd + weight(i) * (carry - borrow)
      == limbs_value((old limbs)[..i]) * times

    // The limbs that have been written are the same digits, shifted.
    invariant limbs_value(digits)
      == unit * (limbs_value(limbs[..i - 1]) + weight(i - 1) * (previous >> twos)) + lowest % unit

    product = plus(mul_wide(limbs[i], times), carry)
    proof digit_divides(product.low, borrow, odd, inverse)
    spec carried = carry - borrow
    carry = product.high
    digit = (product.low -% borrow) *% inverse
    borrow = digit.mul_high(odd) +% u64(Int(product.low < borrow))
    proof quotient_step(old limbs, digits, digit, times, odd, carried, carry - borrow)

    // Two shifts, since one of 64 bits isn't allowed.
    spec before = limbs
    limbs[i - 1] = (previous >> twos) | ((digit <<% 1) <<% (63 - twos))
    prove limbs[..i - 1] == before[..i - 1]
    proof shifted_limb(previous, digit, twos)
    proof shift_step(limbs, digits, digit, unit, previous >> twos, digit >> twos, lowest % unit)
    spec digits += [digit]
    previous = digit
  }

  spec unfinished = limbs
  limbs[limbs.size - 1] = previous >> twos
  prove limbs[..limbs.size - 1] == unfinished[..limbs.size - 1]
  proof big.prefix_value_step(limbs, limbs.size - 1)
  proof low_zeros(lowest, twos)
  proof exact_without_leftovers(
    scaled,
    digits,
    odd,
    borrow,
    unit,
    limbs_value(limbs),
    lowest % unit,
  )
  borrow == 0 and lowest.trailing_zeros() >= twos
}

// Returns the number that gives 1 when it's multiplied by `odd`, modulo 2^64. Multiplying a
// multiple of `odd` by it divides by `odd`.
pub fn inverse_of_odd(odd: u64) -> u64 {
  claim if odd % 2 == 1 { odd *% result == 1 }

  // The first guess is right in its lowest 5 bits, and each of Newton's steps doubles that.
  var inverse = (odd *% 3) ^ 2
  proof first_guess(odd)
  for step in 0..4 {
    invariant if odd % 2 == 1 { odd * inverse % right_after(step) == 1 }

    proof newton_step(odd, inverse, step)
    inverse = inverse *% (2 -% odd *% inverse)
  }

  inverse
}

// No sum here reaches 2^128, since even (2^64 - 1)^2 leaves room for two more limbs.
fn plus(wide: U128, limb: u64) -> U128 { wide.wrapping_add(U128 { low: limb }) }
