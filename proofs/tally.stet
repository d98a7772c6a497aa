// Lemmas about limbs, for the proofs in tally.stet.
part of tally

// What a 1 in this limb is worth.
spec fn weight(limb: Int) -> Int { place_value(2 * limb) }

proof fn split_value(limbs: [u64], at: Int) {
  require 0 <= at <= limbs.size

  claim limbs_value(limbs) == limbs_value(limbs[..at]) + weight(at) * limbs_value(limbs[at..])

  big.value_of_concat(limbs[..at], limbs[at..])
}

proof fn zeros_on_top(limbs: [u64], from: Int) {
  require 0 <= from <= limbs.size, every i in from..limbs.size { limbs[i] == 0 }

  claim limbs_value(limbs) == limbs_value(limbs[..from])

  split_value(limbs, from)
  big.value_of_zeros(limbs[from..])
}

proof fn longer_is_larger(a: [u64], b: [u64]) {
  claim if a.size > b.size and a[a.size - 1] != 0 { limbs_value(a) > limbs_value(b) }

  if a.size > b.size {
    big.prefix_value_step(a, a.size - 1)
    big.value_upper_bound(b)
    big.place_value_of_sum(2 * b.size, 2 * (a.size - 1 - b.size))
  }
}

proof fn top_difference_decides(a: [u64], b: [u64], at: Int) {
  require 0 <= at < a.size, a.size == b.size, a[at + 1..] == b[at + 1..]

  claim if a[at] > b[at] { limbs_value(a) > limbs_value(b) }

  big.value_split_at_limb(a, at)
  big.value_split_at_limb(b, at)
}
