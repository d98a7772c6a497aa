// Lemmas that connect the draw that the code works on to the definition of a p-value.
part of fisher

// Whether the table is this draw, with `a` or `d` as its hits.
spec fn Table.is_draw(self, urn: Urn, hits: Int) -> Bool {
  hits == min(@a, @d)
    and urn.drawn == hits + min(@b, @c)
    and urn.marked == hits + max(@b, @c)
    and urn.unmarked == max(@a, @d) + min(@b, @c)
}

// The ways to say which things are marked. A table's arrangements are its draw's ways times this.
spec fn markings(urn: Urn) -> Int { combinations(urn.marked + urn.unmarked, urn.marked) }

// The ways behind the draws that count, among those with fewer hits than `to`.
spec fn included_ways(urn: Urn, hits: Int, alternative: Alternative, to: Int) -> Int {
  match alternative {
    :two_sided => urn.no_likelier_in(urn.ways(hits), 0, to)
    :greater => urn.ways_in(hits, to)
    :less => urn.ways_in(0, min(hits + 1, to))
  }
}

proof fn ways_by_factorials(urn: Urn, hits: Int) {
  require urn.is_roomy(), 0 <= hits <= urn.drawn

  spec misses = urn.drawn - hits
  spec of_marked = factorial(hits) * factorial(urn.marked - hits)
  spec of_unmarked = factorial(misses) * factorial(urn.unmarked - misses)

  claim factorial(urn.marked + urn.unmarked) / (of_marked * of_unmarked)
    == markings(urn) * urn.ways(hits)

  claim factorial(urn.marked + urn.unmarked)
    == markings(urn) * urn.ways(hits) * (of_marked * of_unmarked)

  counting.combinations_by_factorials(urn.marked, hits)
  counting.combinations_by_factorials(urn.unmarked, misses)
  prove urn.ways(hits) == combinations(urn.marked, hits) * combinations(urn.unmarked, misses)
}

proof fn Table.arrangements_are_ways(self, urn: Urn, hits: Int, other: Int) {
  require @is_draw(urn, hits), 0 <= other <= urn.drawn

  spec shift = other - hits

  claim @arrangements(shift) == markings(urn) * urn.ways(other)
  claim @arrangements(shift) * @cell_factorials(shift) == factorial(@a + @b + @c + @d)

  ways_by_factorials(urn, other)
  prove factorial(@a + shift) * factorial(@d + shift)
    == factorial(other) * factorial(urn.unmarked - urn.drawn + other)
  prove factorial(@b - shift) * factorial(@c - shift)
    == factorial(urn.drawn - other) * factorial(urn.marked - other)
}

proof fn Table.sums_are_ways(self, urn: Urn, hits: Int, alternative: Alternative, to: Int) {
  require @is_draw(urn, hits), 0 <= to <= urn.drawn + 1
  decreases to

  spec shifts = range_list(-hits, to - hits)

  claim shifts.sum(shift => @arrangements(shift)) == markings(urn) * urn.ways_in(0, to)
  claim shifts.sum(shift => @included(shift, alternative))
    == markings(urn) * included_ways(urn, hits, alternative, to)

  if to > 0 {
    @sums_are_ways(urn, hits, alternative, to - 1)
    @arrangements_are_ways(urn, hits, to - 1)
    @arrangements_are_ways(urn, hits, hits)
    counting.cancel_factor(urn.ways(hits), urn.ways(to - 1), markings(urn))
    prove @included(to - 1 - hits, alternative)
      == markings(urn) * (
        included_ways(urn, hits, alternative, to) - included_ways(urn, hits, alternative, to - 1)
      )
  }
}

// The observed draw always counts.
proof fn included_ways_are_positive(urn: Urn, hits: Int, alternative: Alternative, to: Int) {
  require urn.is_roomy(), 0 <= hits <= urn.drawn
  decreases to

  claim included_ways(urn, hits, alternative, to) >= Int(hits < to)

  if to > 0 { included_ways_are_positive(urn, hits, alternative, to - 1) }
}

proof fn Table.p_value_of_draw(
  self,
  urn: Urn,
  hits: Int,
  alternative: Alternative,
  p: Probability,
) {
  require @is_draw(urn, hits)
  require p.is_fraction(included_ways(urn, hits, alternative, urn.drawn + 1), urn.all_ways())

  claim @has_p_value(alternative, p), p.numerator.value() > 0

  @sums_are_ways(urn, hits, alternative, urn.drawn + 1)
  included_ways_are_positive(urn, hits, alternative, urn.drawn + 1)
}

// If a draw's hits are `b` or `c`, its mirror's are `a` or `d`, and the sums are the same.
proof fn included_ways_mirror(urn: Urn, hits: Int) {
  require urn.is_roomy(), 0 <= hits <= urn.drawn

  spec mirror = urn.mirrored()
  spec misses = urn.drawn - hits
  spec end = urn.drawn + 1

  claim mirror.all_ways() == urn.all_ways(), mirror.no_likelier(misses) == urn.no_likelier(hits)
  claim mirror.ways_in(misses, end) == urn.ways_in(0, hits + 1)
  claim mirror.ways_in(0, misses + 1) == urn.ways_in(hits, end)

  urn.no_likelier_mirrors(hits)
  urn.range_mirrors(0, end)
}

// Of two tables with the same margins, the likelier has the larger two-sided p-value, and tied ones
// have the same.
internal proof fn p_values_follow_likelihood(t: Table, u: Table, p: Probability, q: Probability) {
  require t.a + t.b == u.a + u.b, t.c + t.d == u.c + u.d, t.a + t.c == u.a + u.c
  require t.has_p_value(:two_sided, p), u.has_p_value(:two_sided, q)

  claim p.is_below(q) == (t.cell_factorials(0) > u.cell_factorials(0))

  spec hits = min(t.a, t.d)
  spec other = min(u.a, u.d)
  spec urn = Urn {
    drawn: hits + min(t.b, t.c),
    marked: hits + max(t.b, t.c),
    unmarked: max(t.a, t.d) + min(t.b, t.c),
  }

  t.sums_are_ways(urn, hits, :two_sided, urn.drawn + 1)
  u.sums_are_ways(urn, other, :two_sided, urn.drawn + 1)
  prove p.is_below(q) == (urn.no_likelier(hits) < urn.no_likelier(other)) by {
    spec unit = markings(urn)
    same_denominator(
      p,
      q,
      unit * urn.no_likelier(hits),
      unit * urn.no_likelier(other),
      unit * urn.all_ways(),
    )
  }

  if urn.ways(hits) < urn.ways(other) {
    urn.likelier_includes_more(urn.ways(hits), other, urn.drawn + 1)
  }

  if urn.ways(other) < urn.ways(hits) {
    urn.likelier_includes_more(urn.ways(other), hits, urn.drawn + 1)
  }

  prove (urn.ways(hits) < urn.ways(other)) == (t.cell_factorials(0) > u.cell_factorials(0)) by {
    t.arrangements_are_ways(urn, hits, hits)
    u.arrangements_are_ways(urn, other, other)
    counting.cancel_factor(t.arrangements(0), u.arrangements(0), t.cell_factorials(0))
    counting.cancel_factor(u.cell_factorials(0), t.cell_factorials(0), u.arrangements(0))
  }
}

proof fn same_denominator(p: Probability, q: Probability, p_top: Int, q_top: Int, bottom: Int) {
  require p.is_fraction(p_top, bottom), q.is_fraction(q_top, bottom)

  claim p.is_below(q) == (p_top < q_top)

  // Cross-multiplied, each side is its top times both denominators.
  counting.cancel_factor(p_top, q_top, p.denominator.value() * q.denominator.value())
}
