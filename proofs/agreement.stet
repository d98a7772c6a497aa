// Lemmas that the same tests can be ranked in only one way, for the laws in proved.stet.
part of ranking

pub spec fn have_same_tests(a: [Ranked], b: [Ranked]) -> Bool {
  a.size == b.size
    and a.all_distinct(row => row.index)
    and b.all_distinct(row => row.index)
    and (every x in a {
      any y in b { x.is_same_test(y) }
    })
    and every y in b {
      any x in a { x.is_same_test(y) }
    }
}

spec fn is_sorted(rows: [Ranked]) -> Bool { is_smallest_first(rows) and keeps_ties_in_order(rows) }

spec fn start_alike(a: [Ranked], b: [Ranked], count: Int) -> Bool {
  count <= min(a.size, b.size) and every i in 0..count { a[i].is_same_test(b[i]) }
}

pub proof fn rankings_agree(a: [Ranked], b: [Ranked], cutoff: Probability) {
  require have_same_tests(a, b), is_sorted(a), is_sorted(b)
  require has_exact_ranks(a), has_exact_ranks(b), is_adjusted(a, cutoff), is_adjusted(b, cutoff)

  claim every i in 0..a.size { a[i].agrees_with(b[i]) }

  orders_agree(a, b, a.size)
  prove every i in 0..a.size { a[i].agrees_with(b[i]) } by {
    ranks_agree(a, b, i)

    // Neither adjusted p-value is larger than the other, so they're equal.
    least_is_no_larger(a, b, i, a[i].adjusted, b[i].adjusted)
    least_is_no_larger(b, a, i, b[i].adjusted, a[i].adjusted)
    equals_compare_alike(cutoff, cutoff, a[i].adjusted, b[i].adjusted)
  }
}

proof fn equals_compare_alike(
  p: Probability,
  same_p: Probability,
  q: Probability,
  same_q: Probability,
) {
  require are_equal(p, same_p), are_equal(q, same_q)

  claim p.is_below(q) == same_p.is_below(same_q)

  probability.order_is_transitive(p, same_p, q)
}

// Where two rankings first differed, each would have the other's test later, in opposite orders.
proof fn orders_agree(a: [Ranked], b: [Ranked], count: Int) {
  require have_same_tests(a, b), is_sorted(a), is_sorted(b), 0 <= count <= a.size
  decreases count

  claim start_alike(a, b, count)

  if count > 0 {
    spec at = count - 1
    orders_agree(a, b, at)
    if b.find_where(y => a[at].is_same_test(y)) is some(in_b) {
      if a.find_where(x => x.is_same_test(b[at])) is some(in_a) {
        prove in_a >= at and in_b >= at
        equals_compare_alike(a[at].p_value, b[in_b].p_value, a[in_a].p_value, b[at].p_value)
        prove a[at].is_same_test(b[at])
      }
    }
  }
}

proof fn ranks_agree(a: [Ranked], b: [Ranked], at: Int) {
  require a.size == b.size, start_alike(a, b, a.size), 0 <= at < a.size
  require has_exact_ranks(a), has_exact_ranks(b)

  claim a[at].rank == b[at].rank

  spec j = min(a[at].rank, b[at].rank) - 1
  equals_compare_alike(a[j].p_value, b[j].p_value, a[at].p_value, b[at].p_value)
}

proof fn least_is_no_larger(
  a: [Ranked],
  b: [Ranked],
  from: Int,
  of_a: Probability,
  of_b: Probability,
) {
  require a.size == b.size, start_alike(a, b, a.size)
  require is_least_scaled(of_a, a, from), is_least_scaled(of_b, b, from)

  claim not of_b.is_below(of_a)

  prove every j in from..a.size {
    if is_scaled(of_b, b[j].p_value, j + 1, a.size) { not of_b.is_below(of_a) }
  } by {
    scaling_keeps_order(of_a, a[j].p_value, j + 1, b[j].p_value, j + 1, a.size)
    scaled_compares(of_b, of_a, b[j].p_value, j + 1, a.size)
  }
}
