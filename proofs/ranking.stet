// Lemmas about adjusted p-values, and which tests pass.
part of ranking

// The least value from `at` on is the test's own, or else the least of the later ones.
proof fn least_steps_back(rows: [Ranked], at: Int, later: Probability, least: Probability) {
  require 0 <= at < rows.size
  require if at + 1 == rows.size {
    later.is_fraction(1, 1)
  } else {
    is_least_scaled(later, rows, at + 1)
  }

  require if is_at_most_scaled(later, rows[at].p_value, at + 1, rows.size) {
    identical(least, later)
  } else {
    is_scaled(least, rows[at].p_value, at + 1, rows.size) and least.is_below(later)
  }

  claim is_least_scaled(least, rows, at)

  prove every j in at + 1..rows.size {
    is_at_most_scaled(least, rows[j].p_value, j + 1, rows.size)
  } by {
    smaller_is_at_most(least, later, rows[j].p_value, j + 1, rows.size)
  }
}

proof fn smaller_is_at_most(
  a: Probability,
  b: Probability,
  p: Probability,
  place: Int,
  tests: Int,
) {
  require 0 < place, 0 < tests

  claim if not b.is_below(a) and is_at_most_scaled(b, p, place, tests) {
    is_at_most_scaled(a, p, place, tests)
  }

  spec (top, bottom) = (p.numerator.value() * tests, p.denominator.value() * place)
  order_carries_over(a, b, top, bottom)
}

proof fn order_carries_over(a: Probability, b: Probability, top: Int, bottom: Int) {
  require 0 < bottom

  claim if not b.is_below(a) and b.numerator.value() * bottom <= top * b.denominator.value() {
    a.numerator.value() * bottom <= top * a.denominator.value()
  }
}

// Comparing with what `scaled` returns is comparing with p * tests / place, even if that's over 1.
proof fn scaled_compares(
  own: Probability?,
  q: Probability,
  p: Probability,
  place: Int,
  tests: Int,
) {
  require 0 < place, 0 < tests
  require if own is some(found) {
    is_scaled(found, p, place, tests)
  } else {
    p.numerator.value() * tests > p.denominator.value() * place
  }

  claim is_at_most_scaled(q, p, place, tests) == not (own is some(found) and found.is_below(q))

  if own is some(found) {
    spec (top, bottom) = (p.numerator.value() * tests, p.denominator.value() * place)
    order_carries_over(q, found, top, bottom)
    below_carries_over(found, q, top, bottom)
  }
}

proof fn below_carries_over(a: Probability, b: Probability, top: Int, bottom: Int) {
  require a.is_fraction(top, bottom)

  claim if a.is_below(b) { top * b.denominator.value() < b.numerator.value() * bottom }
}

pub proof fn least_goes_by_p_values(q: Probability, rows: [Ranked], others: [Ranked], from: Int) {
  require rows.size == others.size, is_least_scaled(q, rows, from)
  require every i in 0..rows.size { identical(rows[i].p_value, others[i].p_value) }

  claim is_least_scaled(q, others, from)
}

// The least value is at most the cutoff exactly when one of those tests meets its threshold.
proof fn least_meets_cutoff(q: Probability, rows: [Ranked], from: Int, cutoff: Probability) {
  require is_least_scaled(q, rows, from)

  claim (not cutoff.is_below(q))
    == any j in from..rows.size { meets_threshold(rows[j].p_value, j + 1, rows.size, cutoff) }

  prove every j in from..rows.size {
    if meets_threshold(rows[j].p_value, j + 1, rows.size, cutoff) {
      not cutoff.is_below(q)
    } else {
      not is_scaled(q, rows[j].p_value, j + 1, rows.size) or cutoff.is_below(q)
    }
  } by {
    threshold_by_scaling(q, rows[j].p_value, j + 1, rows.size, cutoff)
  }
}

proof fn threshold_by_scaling(
  q: Probability,
  p: Probability,
  place: Int,
  tests: Int,
  cutoff: Probability,
) {
  require 0 < place, 0 < tests, is_at_most_scaled(q, p, place, tests)

  claim if meets_threshold(p, place, tests, cutoff) {
    not cutoff.is_below(q)
  } else {
    not is_scaled(q, p, place, tests) or cutoff.is_below(q)
  }

  // q <= top / bottom, and the threshold is met when top / bottom <= cutoff.
  spec (top, bottom) = (p.numerator.value() * tests, p.denominator.value() * place)
  at_most_through(q, top, bottom, cutoff)
}

proof fn at_most_through(a: Probability, top: Int, bottom: Int, b: Probability) {
  require 0 < bottom, a.numerator.value() * bottom <= top * a.denominator.value()

  claim if top * b.denominator.value() <= b.numerator.value() * bottom { not b.is_below(a) }
}

// Each later test has a p-value that's no smaller, and a place that's at most the number of tests.
pub proof fn least_is_no_smaller(rows: [Ranked], at: Int, least: Probability) {
  require is_smallest_first(rows), 0 <= at < rows.size, is_least_scaled(least, rows, at)

  claim not least.is_below(rows[at].p_value)

  prove every j in at..rows.size {
    if is_scaled(least, rows[j].p_value, j + 1, rows.size) { not least.is_below(rows[at].p_value) }
  } by {
    spec p = rows[at].p_value
    scaling_keeps_order(p, p, rows.size, rows[j].p_value, j + 1, rows.size)
    scaled_compares(least, p, rows[j].p_value, j + 1, rows.size)
  }
}

pub proof fn least_follows_p_values(
  rows: [Ranked],
  at: Int,
  other: Int,
  least: Probability,
  of_other: Probability,
) {
  require is_smallest_first(rows), 0 <= at < rows.size, 0 <= other < rows.size
  require is_least_scaled(least, rows, at), is_least_scaled(of_other, rows, other)

  claim rows[at].p_value.is_below(rows[other].p_value) or not least.is_below(of_other)

  prove every j in at..rows.size {
    if is_scaled(least, rows[j].p_value, j + 1, rows.size)
        and not rows[at].p_value.is_below(rows[other].p_value) {
      not least.is_below(of_other)
    }
  } by {
    if j < other {
      probability.order_is_transitive(rows[j].p_value, rows[at].p_value, rows[other].p_value)
      scaling_keeps_order(
        of_other,
        rows[other].p_value,
        other + 1,
        rows[j].p_value,
        j + 1,
        rows.size,
      )
    }

    scaled_compares(least, of_other, rows[j].p_value, j + 1, rows.size)
  }
}

// A p-value that's no smaller, at a place that's no later, is scaled to no less.
proof fn scaling_keeps_order(
  q: Probability,
  p: Probability,
  place: Int,
  larger: Probability,
  earlier: Int,
  tests: Int,
) {
  require not larger.is_below(p), 0 < earlier <= place, 0 < tests
  require is_at_most_scaled(q, p, place, tests)

  claim is_at_most_scaled(q, larger, earlier, tests)
}

// A test that passes has a smaller p-value than any that fails.
pub proof fn passing_follows_p_values(rows: [Ranked], at: Int, other: Int, cutoff: Probability) {
  spec tests = rows.size

  require is_smallest_first(rows), applies_cutoff(rows, cutoff), 0 <= at < tests, 0 <= other < tests

  claim if rows[at].passes and not rows[other].passes {
    rows[at].p_value.is_below(rows[other].p_value)
  }

  prove every j in at..other {
    if meets_threshold(rows[j].p_value, j + 1, tests, cutoff)
        and not rows[at].p_value.is_below(rows[other].p_value) {
      meets_threshold(rows[other].p_value, other + 1, tests, cutoff)
    }
  } by {
    // The test at j is no smaller than the one at `at`, so it's no smaller than the other either.
    probability.order_is_transitive(rows[j].p_value, rows[at].p_value, rows[other].p_value)
    thresholds_only_loosen(rows[j].p_value, j + 1, rows[other].p_value, other + 1, tests, cutoff)
  }
}

// If `p` meets the threshold of its place, a `q` that's no larger meets that of any later place.
proof fn thresholds_only_loosen(
  p: Probability,
  place: Int,
  q: Probability,
  later: Int,
  tests: Int,
  cutoff: Probability,
) {
  require place <= later, 0 <= tests

  claim if meets_threshold(p, place, tests, cutoff) and not p.is_below(q) {
    meets_threshold(q, later, tests, cutoff)
  }
}
