// Lemmas about limbs, for the proofs in tally.stet.
part of tally

// What a 1 in this limb is worth.
spec fn weight(limb: Int) -> Int { place_value(2 * limb) }

proof fn split_value(limbs: [u64], at: Int) {
  require 0 <= at <= limbs.size

  claim limbs_value(limbs) == limbs_value(limbs[..at]) + weight(at) * limbs_value(limbs[at..])
}

proof fn zeros_on_top(limbs: [u64], from: Int) {
  require 0 <= from <= limbs.size, every i in from..limbs.size { limbs[i] == 0 }

  claim limbs_value(limbs) == limbs_value(limbs[..from])
}

proof fn longer_is_larger(a: [u64], b: [u64]) {
  claim if a.size > b.size and a[a.size - 1] != 0 { limbs_value(a) > limbs_value(b) }
}

proof fn top_difference_decides(a: [u64], b: [u64], at: Int) {
  require 0 <= at < a.size, a.size == b.size, a[at + 1..] == b[at + 1..]

  claim if a[at] > b[at] { limbs_value(a) > limbs_value(b) }

  big.value_split_at_limb(a, at)
  big.value_split_at_limb(b, at)
}

proof fn odd_part(n: u64) {
  require n > 0

  spec twos = n.trailing_zeros()

  claim twos < 64 and (n >> twos) % 2 == 1 and (n >> twos) * (1 << twos) == n
}

proof fn low_zeros(n: u64, twos: Int) {
  require 0 <= twos < 64

  claim (n.trailing_zeros() >= twos) == (n % (1 << twos) == 0)
}

// Multiplying by an odd number's inverse, and then by the number, gives back the same word.
pub proof fn inverse_undoes(word: u64, odd: u64, inverse: u64) {
  require odd *% inverse == 1

  claim (word *% inverse) *% odd == word
}

// A digit of the quotient, times the divisor, is what's left of this limb plus the next borrow.
proof fn digit_divides(limb: u64, borrow: u64, odd: u64, inverse: u64) {
  require odd *% inverse == 1

  spec digit = (limb -% borrow) *% inverse

  claim digit * odd + borrow == limb + (digit.mul_high(odd) +% u64(Int(limb < borrow))) * (1 << 64)

  inverse_undoes(limb -% borrow, odd, inverse)
}

proof fn quotient_step(
  limbs: [u64],
  digits: [u64],
  digit: u64,
  times: Int,
  odd: Int,
  carried: Int,
  next: Int,
) {
  spec i = digits.size

  require i < limbs.size
  require limbs_value(digits) * odd + weight(i) * carried == limbs_value(limbs[..i]) * times
  require digit * odd + next * (1 << 64) == limbs[i] * times + carried

  claim limbs_value(digits + [digit]) * odd + weight(i + 1) * next
    == limbs_value(limbs[..i + 1]) * times

  big.value_after_push(digits, digit)
  big.prefix_value_step(limbs, i)
  big.limb_and_carry_value(i, digit * odd, next, limbs[i] * times + carried)
}

proof fn shifted_limb(low: u64, high: u64, twos: Int) {
  require 0 <= twos < 64

  claim ((low >> twos) | ((high <<% 1) <<% (63 - twos))) * (1 << twos)
    == (low >> twos) * (1 << twos) + (high - (high >> twos) * (1 << twos)) * (1 << 64)
}

proof fn shift_step(
  limbs: [u64],
  digits: [u64],
  digit: u64,
  unit: Int,
  top: Int,
  next_top: Int,
  dropped: Int,
) {
  spec i = digits.size

  require 1 <= i < limbs.size
  require limbs_value(digits)
    == unit * (limbs_value(limbs[..i - 1]) + weight(i - 1) * top) + dropped
  require limbs[i - 1] * unit == top * unit + (digit - next_top * unit) * (1 << 64)

  claim limbs_value(digits + [digit])
    == unit * (limbs_value(limbs[..i]) + weight(i) * next_top) + dropped

  big.value_after_push(digits, digit)
  big.prefix_value_step(limbs, i - 1)
}

// The division is exact just when nothing is borrowed at the top, or shifted out at the bottom.
proof fn exact_without_leftovers(
  scaled: Int,
  digits: [u64],
  odd: Int,
  borrow: Int,
  unit: Int,
  quotient: Int,
  dropped: Int,
) {
  require 0 <= scaled, 0 < odd, odd % 2 == 1, 0 <= borrow, 0 <= quotient, 0 <= dropped < unit
  require limbs_value(digits) * odd - weight(digits.size) * borrow == scaled
  require limbs_value(digits) == unit * quotient + dropped

  claim (scaled % (odd * unit) == 0) == (borrow == 0 and dropped == 0)
  claim if borrow == 0 and dropped == 0 { quotient * (odd * unit) == scaled }

  big.value_upper_bound(digits)
  if borrow != 0 and scaled % (odd * unit) == 0 { big.cancel_radix(borrow, 0, digits.size, odd) }
}

// After this many of Newton's steps, the inverse is right modulo this.
spec fn right_after(steps: Int) -> Int {
  match steps {
    0 => 1 << 5
    1 => 1 << 10
    2 => 1 << 20
    3 => 1 << 40
    else => 1 << 64
  }
}

proof fn first_guess(odd: u64) {
  spec guess = (odd *% 3) ^ 2

  claim if odd % 2 == 1 { odd * guess % 32 == 1 }

  prove if odd % 2 == 1 { (odd % 32) * (guess % 32) % 32 == 1 } by bits
}

proof fn newton_step(odd: u64, inverse: u64, step: Int) {
  require 0 <= step < 4

  spec next = inverse *% (2 -% odd *% inverse)

  claim if odd * inverse % right_after(step) == 1 { odd * next % right_after(step + 1) == 1 }

  spec correction = 2 -% odd *% inverse
  spec wraps = (correction - 2 + odd * inverse) / (1 << 64)
  spec more = inverse * correction / (1 << 64)
  spec error = odd * inverse - 1
  prove odd * next == 1 - error * error + (odd * inverse * wraps - odd * more) * (1 << 64)
  spec blocks = error / right_after(step)
  prove if error % right_after(step) == 0 {
    error * error == right_after(step) * right_after(step) * (blocks * blocks)
  }
}
