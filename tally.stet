// A long integer that's changed in place. big.Nat allocates each result, and divides by the slow
// general method, which would take most of a test's time.
import big { Nat }
import u128 { U128, mul_wide }

// The limbs are digits in base 2^64, lowest first, with no zeros at the top.
pub type Tally { limbs: List<u64> }

pub fn Tally.zero() -> Tally { Tally { limbs: [] } }

pub fn Tally.of(number: Nat) -> Tally { Tally { limbs: number.limbs } }

// Returns the product of some numbers, none of which is 0.
pub fn Tally.product_of(factors: [u64]) -> Tally {
  var limbs = List<u64>()
  limbs.reserve(factors.size + 1)
  limbs.push(1)
  for factor in factors {
    var carry: u64 = 0
    for edit limb in limbs {
      product = plus(mul_wide(limb, factor), carry)
      limb = product.low
      carry = product.high
    }

    if carry != 0 { limbs.push(carry) }
  }

  Tally { limbs }
}

pub fn Tally.to_nat(self) -> Nat { Nat.from_limbs(@limbs) }

pub fn Tally.exceeds(self, other: Tally) -> Bool {
  if @limbs.size != other.limbs.size { return @limbs.size > other.limbs.size }
  for i in reverse 0..@limbs.size {
    if @limbs[i] != other.limbs[i] { return @limbs[i] > other.limbs[i] }
  }

  false
}

pub fn Tally.add(edit self, other: Tally) {
  @limbs.grow_to(other.limbs.size, 0)
  if not add_limbs(edit @limbs[..other.limbs.size], other.limbs) { return }
  for edit limb in @limbs[other.limbs.size..] {
    limb = limb +% 1
    if limb != 0 { return }
  }

  @limbs.push(1)
}

// Returns true if there's a carry out of the last limb.
fn add_limbs(edit sum: [u64], addend: [u64]) -> Bool {
  require sum.size == addend.size

  var carry: u64 = 0
  for i in 0..sum.size {
    wide = plus(plus(U128 { low: sum[i] }, addend[i]), carry)
    sum[i] = wide.low
    carry = wide.high
  }

  carry != 0
}

// Multiplies by `times` and divides by `over`, in one pass. The division has to be exact, and this
// panics if it isn't.
pub fn Tally.scale(edit self, times: u64, over: u64) {
  require over > 0

  @limbs.push(0)
  is_exact = scale_limbs(edit @limbs, times, over)
  if not is_exact { panic("a division that should be exact left a remainder") }
  while @limbs.last() == 0 { _ = @limbs.pop() }
}

// This is Jebelean's exact division. It goes from the lowest limb up, as multiplication does, and
// gets each limb of the quotient by multiplying by the inverse of the divisor's odd part. The
// divisor's twos are shifted out one limb behind. The top limb has to be 0, to hold the product.
fn scale_limbs(edit limbs: [u64], times: u64, over: u64) -> Bool {
  require limbs.size > 0, over > 0

  twos = over.trailing_zeros()
  odd = over >> twos
  inverse = inverse_of_odd(odd)

  first = mul_wide(limbs[0], times)
  lowest = first.low *% inverse
  var carry = first.high, borrow = lowest.mul_high(odd), previous = lowest
  for i in 1..limbs.size {
    product = plus(mul_wide(limbs[i], times), carry)
    carry = product.high
    digit = (product.low -% borrow) *% inverse
    borrow = digit.mul_high(odd) +% u64(Int(product.low < borrow))

    // Two shifts, since one of 64 bits isn't allowed.
    limbs[i - 1] = (previous >> twos) | ((digit <<% 1) <<% (63 - twos))
    previous = digit
  }

  limbs[limbs.size - 1] = previous >> twos
  borrow == 0 and lowest.trailing_zeros() >= twos
}

// Returns the number that gives 1 when it's multiplied by `odd`, modulo 2^64. Multiplying a
// multiple of `odd` by it divides by `odd`.
pub fn inverse_of_odd(odd: u64) -> u64 {
  // The first guess is right in its lowest 5 bits, and each of Newton's steps doubles that.
  var inverse = (odd *% 3) ^ 2
  for _ in 0..4 { inverse = inverse *% (2 -% odd *% inverse) }
  inverse
}

// No sum here reaches 2^128, since even (2^64 - 1)^2 leaves room for two more limbs.
fn plus(wide: U128, limb: u64) -> U128 { wide.wrapping_add(U128 { low: limb }) }
