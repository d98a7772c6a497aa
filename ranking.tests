import ./helpers { long_ratio, nat, ratio }

fn passing_indexes(p_values: [Probability], cutoff: Probability) -> List<Size> {
  rank(p_values, cutoff).filter(row => row.passes).map(row => row.index)
}

expect rank([], ratio(1, 20)).is_empty()

test "the example in Benjamini and Hochberg's paper has four discoveries" {
  published = [1, 4, 19, 95, 201, 278, 298, 344, 459, 3240, 4262, 5719, 6528, 7590, 10_000]
  expect passing_indexes(published.map(n => ratio(n, 10_000)), ratio(1, 20)) == [0, 1, 2, 3]
}

test "a test that misses its own threshold passes if a later one meets its own" {
  expect passing_indexes([ratio(5, 100), ratio(4, 100)], ratio(1, 20)) == [1, 0]
}

test "equal p-values share a rank, and stay in the order given" {
  rows = rank([ratio(1, 2), ratio(2, 6), ratio(1, 9), ratio(1, 3)], ratio(1, 20))
  expect rows.map(row => (row.index, row.rank)) == [(2, 1), (1, 2), (3, 2), (0, 4)]
}

test "p-values that agree for 400 digits don't share a rank" {
  long = nat(10).pow(400)
  just_above = long_ratio(long.add(nat(1)), long.mul(nat(3)))
  rows = rank([just_above, ratio(1, 3), just_above, ratio(2, 6)], ratio(1, 20))
  expect rows.map(row => (row.index, row.rank)) == [(1, 1), (3, 1), (0, 3), (2, 3)]
}

test "a long list's ties stay in the order given" {
  rows = rank(List.filled_by(3000, i => ratio(2 - i % 3, 3)), ratio(1, 20))
  for at, row in rows {
    expect (row.index, row.rank) == (at % 1000 * 3 + 2 - at / 1000, at / 1000 * 1000 + 1)
  }
}

test "a p-value on its threshold passes, and one that only displays the same doesn't" {
  long = nat(10).pow(400)
  just_above = long_ratio(long.add(nat(1)), long.mul(nat(60)))
  expect just_above.decimal(300) == ratio(1, 60).decimal(300)
  expect passing_indexes([ratio(1, 1), ratio(1, 60), ratio(1, 2)], ratio(1, 20)) == [1]
  expect passing_indexes([ratio(1, 1), just_above, ratio(1, 2)], ratio(1, 20)).is_empty()
}

test "adjusted p-values don't depend on the cutoff, and pass when they're exactly on it" {
  (cutoff, passing) = each(("0.05", 4), ("0.04999999999999999999", 0))
  p_values = ["0.04", "0.9", "0.01", "0.04", "0.03"].map(text => Probability.parse(text))
  rows = rank(p_values, Probability.parse(cutoff))
  expect rows.map(row => (row.index, row.rank)) == [(2, 1), (4, 2), (0, 3), (3, 3), (1, 5)]
  expect rows.map(row => row.adjusted.fraction()) == ["1/20", "1/20", "1/20", "1/20", "9/10"]
  for at, row in rows { expect row.passes == (at < passing) }
}

test "an adjusted p-value is a probability like any other" {
  rows = rank([ratio(1, 1), ratio(9, 10), ratio(0, 1)], ratio(1, 1))
  expect rows.map(row => "{row.adjusted}") == ["0.00000e0", "1.00000e0", "1.00000e0"]
  expect rows.all(row => row.passes and row.p_value.compare(row.adjusted) <= 0)
}

// With so few values, there are often ties, and p-values that are exactly on a threshold.
type Twelfths = Int where 0 <= it <= 12

test "a ranking agrees with one that counts" (twelfths: List<Twelfths>, cutoff: Twelfths) {
  // Equal p-values are written as different fractions.
  p_values = List.filled_by(twelfths.size, i => ratio(twelfths[i] * (i + 1), 12 * (i + 1)))
  rows = rank(p_values, ratio(cutoff, 12))
  expect rows.map(row => (twelfths[row.index], row.index)).is_sorted()
  expect Set.of(rows.map(row => row.index)).size == twelfths.size
  for row in rows {
    own = twelfths[row.index]
    expect row.rank == 1 + twelfths.count(n => n < own)
    expect row.passes
      == twelfths.any(n => n >= own and n * twelfths.size <= twelfths.count(m => m <= n) * cutoff)

    // The last of some tied tests has the largest place, and so gives the least value.
    candidates =
      twelfths.filter(n => n >= own).map(n => (n * twelfths.size, 12 * twelfths.count(m => m <= n)))
    least = candidates.first_where(a => candidates.all(b => a.0 * b.1 <= b.0 * a.1))
      else panic("some candidate is the least")
    expect row.adjusted.fraction() == ratio(least.0, least.1).fraction()
    expect row.passes == (row.adjusted.compare(ratio(cutoff, 12)) <= 0)
  }
}
