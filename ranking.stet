// Ranks many tests, adjusts their p-values by Benjamini and Hochberg's procedure, and applies a
// false discovery cutoff.
part proofs/agreement, proofs/ranking

import big { Nat }
import ./probability { Probability }

// One test's place in a ranking.
pub data Ranked {
  // Its position in the list that was given, from 0.
  index: Size,
  // 1 for the smallest p-value. Equal p-values share a rank, as in 1, 2, 2, 4.
  rank: Size,
  p_value: Probability,
  // The least p * tests / place, over this test and all those after it. It's shared, since
  // thousands of rows can take theirs from one test whose fraction is very long.
  adjusted: Frozen<Probability>,
  passes: Bool,
}

// Benjamini and Hochberg's threshold: p <= place / tests * cutoff, where places count from 1.
pub spec fn meets_threshold(p: Probability, place: Int, tests: Int, cutoff: Probability) -> Bool {
  p.numerator.value() * cutoff.denominator.value() * tests
    <= cutoff.numerator.value() * p.denominator.value() * place
}

// Every test is there once, with its own p-value, and the smallest come first.
pub spec fn is_ranking_of(rows: [Ranked], p_values: [Probability]) -> Bool {
  rows.size == p_values.size and every i in 0..rows.size {
    rows[i].index < p_values.size
      and identical(rows[i].p_value, p_values[rows[i].index])
      and every j in 0..i {
        rows[j].index != rows[i].index and not rows[i].p_value.is_below(rows[j].p_value)
      }
  }
}

// The smallest p-values come first.
pub spec fn is_smallest_first(rows: [Ranked]) -> Bool {
  every i in 0..rows.size {
    every j in 0..i { not rows[i].p_value.is_below(rows[j].p_value) }
  }
}

// A test's rank is one more than the number of smaller p-values, since those are exactly the rows
// before that place.
pub spec fn has_exact_ranks(rows: [Ranked]) -> Bool {
  every i in 0..rows.size {
    1 <= rows[i].rank <= i + 1 and every j in 0..i {
      rows[j].p_value.is_below(rows[i].p_value) == (j + 1 < rows[i].rank)
    }
  }
}

// Tests with equal p-values are in the order in which they were given.
pub spec fn keeps_ties_in_order(rows: [Ranked]) -> Bool {
  every i in 0..rows.size {
    every j in 0..i {
      rows[j].p_value.is_below(rows[i].p_value) or rows[j].index < rows[i].index
    }
  }
}

// A test passes exactly when it, or one after it, meets its threshold.
pub spec fn applies_cutoff(rows: [Ranked], cutoff: Probability) -> Bool {
  every i in 0..rows.size {
    rows[i].passes
      == any j in i..rows.size { meets_threshold(rows[j].p_value, j + 1, rows.size, cutoff) }
  }
}

// Whether `q` is exactly p * tests / place.
pub spec fn is_scaled(q: Probability, p: Probability, place: Int, tests: Int) -> Bool {
  q.is_fraction(p.numerator.value() * tests, p.denominator.value() * place)
}

// Whether `q` is at most p * tests / place.
pub spec fn is_at_most_scaled(q: Probability, p: Probability, place: Int, tests: Int) -> Bool {
  q.numerator.value() * p.denominator.value() * place
    <= p.numerator.value() * q.denominator.value() * tests
}

// Whether `q` is the least p * tests / place, over the test at `from` and all those after it.
pub spec fn is_least_scaled(q: Probability, rows: [Ranked], from: Int) -> Bool {
  0 <= from
    and (any j in from..rows.size { is_scaled(q, rows[j].p_value, j + 1, rows.size) })
    and every j in from..rows.size { is_at_most_scaled(q, rows[j].p_value, j + 1, rows.size) }
}

// Each test has its adjusted p-value, and passes exactly when that's at most the cutoff.
pub spec fn is_adjusted(rows: [Ranked], cutoff: Probability) -> Bool {
  every i in 0..rows.size {
    is_least_scaled(rows[i].adjusted, rows, i)
      and rows[i].passes == not cutoff.is_below(rows[i].adjusted)
  }
}

// Whether two rows have the same numbers, however their fractions are written.
pub spec fn Ranked.agrees_with(self, other: Ranked) -> Bool {
  @is_same_test(other)
    and @rank == other.rank
    and are_equal(@adjusted, other.adjusted)
    and @passes == other.passes
}

pub spec fn Ranked.is_same_test(self, other: Ranked) -> Bool {
  @index == other.index and are_equal(@p_value, other.p_value)
}

pub spec fn are_equal(p: Probability, q: Probability) -> Bool {
  not p.is_below(q) and not q.is_below(p)
}

pub fn rank(p_values: [Probability], cutoff: Probability) -> List<Ranked> {
  claim is_ranking_of(result, p_values), has_exact_ranks(result), keeps_ties_in_order(result)
  claim is_adjusted(result, cutoff), applies_cutoff(result, cutoff)

  var rows = in_order(p_values)
  spec sorted = rows

  // The last test's p * tests / place is its p-value, so starting from 1 hides nothing.
  var least = Frozen.of(Probability.one())
  for at in reverse 0..rows.size {
    invariant rows.size == sorted.size and every i in 0..rows.size {
      rows[i].index == sorted[i].index
        and rows[i].rank == sorted[i].rank
        and identical(rows[i].p_value, sorted[i].p_value)
    }

    // This is what `least` holds.
    invariant if at == rows.size {
      least.is_fraction(1, 1)
    } else {
      is_least_scaled(least, sorted, at)
    }

    invariant every i in at..rows.size {
      is_least_scaled(rows[i].adjusted, sorted, i)
        and rows[i].passes == not cutoff.is_below(rows[i].adjusted)
    }

    spec later = least
    own = scaled(rows[at].p_value, rows.size, at + 1)
    proof scaled_compares(own, later, sorted[at].p_value, at + 1, rows.size)
    if own is some(candidate) and candidate.compare(least) < 0 { least = Frozen.of(candidate) }
    proof least_steps_back(sorted, at, later, least)
    rows[at].adjusted = least
    rows[at].passes = least.compare(cutoff) <= 0
  }

  prove every i in 0..rows.size {
    rows[i].passes
      == any j in i..rows.size { meets_threshold(rows[j].p_value, j + 1, rows.size, cutoff) }
  } by {
    least_meets_cutoff(rows[i].adjusted, rows, i, cutoff)
  }

  rows
}

// Returns p * tests / place, or none if that's over 1.
fn scaled(p: Probability, tests: Size, place: Size) -> Probability? {
  require place > 0

  claim if result is some(q) { is_scaled(q, p, place, tests) }
  claim (result is none) == (p.numerator.value() * tests > p.denominator.value() * place)

  Probability.of_long(
    p.numerator.mul(Nat.from_u64(u64(tests))),
    p.denominator.mul(Nat.from_u64(u64(place))),
  )
}

// Sorts and numbers the tests, and leaves `adjusted` and `passes` for `rank` to fill in. Ties stay
// in the order given.
fn in_order(p_values: [Probability]) -> List<Ranked> {
  claim is_ranking_of(result, p_values), has_exact_ranks(result), keeps_ties_in_order(result)

  var order = List<Size>.filled_by(p_values.size, index => index)
  order.sort_with((a, b) => p_values[a].compare(p_values[b]) < 0)

  unadjusted = Frozen.of(Probability.one())
  var rows = List<Ranked>()
  for at, index in order {
    invariant every i in 0..at {
      rows[i].index == order[i] and identical(rows[i].p_value, p_values[order[i]])
    }

    invariant every i in 0..at {
      every j in 0..i { not rows[i].p_value.is_below(rows[j].p_value) }
    }

    // A row's rank is settled as soon as it's pushed.
    invariant has_exact_ranks(rows), keeps_ties_in_order(rows)

    p_value = p_values[index]
    var shared_rank = at + 1
    if rows.last() is some(previous) {
      // Finding ties checks the sort at no extra cost. The prover can't rely on the sort's own
      // claim, since a comparison of long integers could run out of memory.
      versus = p_value.compare(previous.p_value)
      is_in_order = versus > 0 or versus == 0 and previous.index < index
      if not is_in_order { panic("the sort left two tests out of order") }
      if versus == 0 { shared_rank = previous.rank }

      // Checking neighbors is enough, since the order is transitive.
      prove every row in rows {
        not p_value.is_below(row.p_value)
          and row.p_value.is_below(p_value)
            == (versus > 0 or row.p_value.is_below(previous.p_value))
      }
    }

    rows.push(Ranked { index, rank: shared_rank, p_value, adjusted: unadjusted, passes: false })
  }

  rows
}
