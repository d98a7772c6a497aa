// Ranks many tests, and applies Benjamini and Hochberg's false discovery cutoff.
import big { Nat }
import ./probability { Probability }

// One test's place in a ranking.
pub data Ranked {
  // Its position in the list that was given, from 0.
  index: Size,
  // 1 for the smallest p-value. Equal p-values share a rank, as in 1, 2, 2, 4.
  rank: Size,
  p_value: Probability,
  passes: Bool,
}

// Benjamini and Hochberg's threshold: p <= place / tests * cutoff, where places count from 1.
pub spec fn meets_threshold(p: Probability, place: Int, tests: Int, cutoff: Probability) -> Bool {
  p.numerator.value() * cutoff.denominator.value() * tests
    <= cutoff.numerator.value() * p.denominator.value() * place
}

// Every test is there once, with its own p-value, and the smallest come first.
pub spec fn is_ranking_of(rows: [Ranked], p_values: [Probability]) -> Bool {
  rows.size == p_values.size and every i in 0..rows.size {
    rows[i].index < p_values.size
      and identical(rows[i].p_value, p_values[rows[i].index])
      and every j in 0..i {
        rows[j].index != rows[i].index and not rows[i].p_value.is_below(rows[j].p_value)
      }
  }
}

// A test's rank is one more than the number of smaller p-values, since those are exactly the rows
// before that place.
pub spec fn has_exact_ranks(rows: [Ranked]) -> Bool {
  every i in 0..rows.size {
    1 <= rows[i].rank <= i + 1 and every j in 0..i {
      rows[j].p_value.is_below(rows[i].p_value) == (j + 1 < rows[i].rank)
    }
  }
}

// Tests with equal p-values are in the order in which they were given.
pub spec fn keeps_ties_in_order(rows: [Ranked]) -> Bool {
  every i in 0..rows.size {
    every j in 0..i {
      rows[j].p_value.is_below(rows[i].p_value) or rows[j].index < rows[i].index
    }
  }
}

// A test passes exactly when it, or one after it, meets its threshold.
pub spec fn applies_cutoff(rows: [Ranked], cutoff: Probability) -> Bool {
  every i in 0..rows.size {
    rows[i].passes
      == any j in i..rows.size { meets_threshold(rows[j].p_value, j + 1, rows.size, cutoff) }
  }
}

pub fn rank(p_values: [Probability], cutoff: Probability) -> List<Ranked> {
  claim is_ranking_of(result, p_values), has_exact_ranks(result), keeps_ties_in_order(result)
  claim applies_cutoff(result, cutoff)

  var rows = in_order(p_values)
  passing = passing_count(rows, cutoff)
  for at, edit row in rows { row.passes = at < passing }
  rows
}

// Sorts and numbers the tests. Ties stay in the order given.
fn in_order(p_values: [Probability]) -> List<Ranked> {
  claim is_ranking_of(result, p_values), has_exact_ranks(result), keeps_ties_in_order(result)

  var order = List<Size>.filled_by(p_values.size, index => index)
  order.sort_with((a, b) => p_values[a].compare(p_values[b]) < 0)

  var rows = List<Ranked>()
  for at, index in order {
    invariant every i in 0..at {
      rows[i].index == order[i] and identical(rows[i].p_value, p_values[order[i]])
    }

    invariant every i in 0..at {
      every j in 0..i { not rows[i].p_value.is_below(rows[j].p_value) }
    }

    invariant has_exact_ranks(rows), keeps_ties_in_order(rows)

    p_value = p_values[index]
    var shared_rank = at + 1
    if rows.last() is some(previous) {
      // Finding ties checks the sort at no extra cost. The prover can't rely on the sort's own
      // claim, since a comparison of long integers could run out of memory.
      versus = p_value.compare(previous.p_value)
      is_in_order = versus > 0 or versus == 0 and previous.index < index
      if not is_in_order { panic("the sort left two tests out of order") }
      if versus == 0 { shared_rank = previous.rank }

      // Checking neighbors is enough, since the order is transitive.
      prove every row in rows {
        not p_value.is_below(row.p_value)
          and row.p_value.is_below(p_value)
            == (versus > 0 or row.p_value.is_below(previous.p_value))
      }
    }

    rows.push(Ranked { index, rank: shared_rank, p_value, passes: false })
  }

  rows
}

// Returns the last place whose test meets its threshold, or 0 if there's none.
fn passing_count(rows: [Ranked], cutoff: Probability) -> Size {
  claim result <= rows.size
  claim result == 0 or meets_threshold(rows[result - 1].p_value, result, rows.size, cutoff)
  claim every at in result..rows.size {
    not meets_threshold(rows[at].p_value, at + 1, rows.size, cutoff)
  }

  for at in reverse 0..rows.size {
    if is_within_threshold(rows[at].p_value, at + 1, rows.size, cutoff) { return at + 1 }
  }

  0
}

fn is_within_threshold(p: Probability, place: Size, tests: Size, cutoff: Probability) -> Bool {
  claim result == meets_threshold(p, place, tests, cutoff)

  left = p.numerator.mul(cutoff.denominator.mul(Nat.from_u64(u64(tests))))
  right = p.denominator.mul(cutoff.numerator.mul(Nat.from_u64(u64(place))))
  left.compare(right) <= 0
}
