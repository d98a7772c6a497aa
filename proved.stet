// Laws that the package keeps. This file is only here for its proofs.
import ./fisher { Probability, Table }
import ./probability
import ./ranking { meets_threshold }

// Swapping the rows, swapping the columns or turning the rows into columns gives the same two-sided
// result.
pub proof fn turning_changes_nothing(t: Table, turned: Table) {
  require turned == Table { a: t.c, b: t.d, c: t.a, d: t.b }
    or turned == Table { a: t.b, b: t.a, c: t.d, d: t.c }
    or turned == Table { a: t.a, b: t.c, c: t.b, d: t.d }

  claim if t.p_value() returns p {
    if turned.p_value() returns q { identical(p, q) }
  }
}

// Of two tables with the same margins, one has the smaller two-sided p-value exactly when it's less
// likely, however slightly. So tied tables always have the same.
pub proof fn only_ties_share_a_p_value(t: Table, u: Table) {
  require t.a + t.b == u.a + u.b, t.c + t.d == u.c + u.d, t.a + t.c == u.a + u.c

  claim if t.p_value() returns p {
    if u.p_value() returns q {
      p.is_below(q) == (t.cell_factorials(0) > u.cell_factorials(0))
    }
  }

  if t.p_value() returns p {
    if u.p_value() returns q { fisher.p_values_follow_likelihood(t, u, p, q) }
  }
}

// Nothing is called a discovery if its own p-value is over the cutoff.
pub proof fn no_weak_test_passes(p_values: [Probability], cutoff: Probability, at: Size) {
  require at < p_values.size

  claim if fisher.rank(p_values, cutoff) returns rows {
    if rows[at].passes { not cutoff.is_below(rows[at].p_value) }
  }
}

// A test never passes while one that's at least as significant fails, so ties share their fate.
pub proof fn no_test_is_passed_over(
  p_values: [Probability],
  cutoff: Probability,
  at: Size,
  other: Size,
) {
  require at < p_values.size, other < p_values.size

  claim if fisher.rank(p_values, cutoff) returns rows {
    if rows[at].passes and not rows[other].passes { rows[at].p_value.is_below(rows[other].p_value) }
  }

  if fisher.rank(p_values, cutoff) returns rows {
    spec tests = p_values.size
    prove every j in at..other {
      if meets_threshold(rows[j].p_value, j + 1, tests, cutoff)
          and not rows[at].p_value.is_below(rows[other].p_value) {
        meets_threshold(rows[other].p_value, other + 1, tests, cutoff)
      }
    } by {
      // The test at j is no smaller than the one at `at`, so it's no smaller than the other either.
      probability.order_is_transitive(rows[j].p_value, rows[at].p_value, rows[other].p_value)
      thresholds_only_loosen(rows[j].p_value, j + 1, rows[other].p_value, other + 1, tests, cutoff)
    }
  }
}

// If `p` meets the threshold of its place, a `q` that's no larger meets that of any later place.
proof fn thresholds_only_loosen(
  p: Probability,
  place: Int,
  q: Probability,
  later: Int,
  tests: Int,
  cutoff: Probability,
) {
  require place <= later, 0 <= tests

  claim if meets_threshold(p, place, tests, cutoff) and not p.is_below(q) {
    meets_threshold(q, later, tests, cutoff)
  }
}
