// Laws that the package keeps. This file is only here for its proofs.
import ./fisher { Alternative, Category, Probability, StudyRow, Table }
import ./genes { are_same_genes }
import ./probability
import ./ranking { meets_threshold }

// Swapping the rows, swapping the columns or turning the rows into columns gives the same two-sided
// result.
pub proof fn turning_changes_nothing(t: Table, turned: Table) {
  require turned == Table { a: t.c, b: t.d, c: t.a, d: t.b }
    or turned == Table { a: t.b, b: t.a, c: t.d, d: t.c }
    or turned == Table { a: t.a, b: t.c, c: t.b, d: t.d }

  claim if t.p_value() returns p {
    if turned.p_value() returns q { identical(p, q) }
  }
}

// Of two tables with the same margins, one has the smaller two-sided p-value exactly when it's less
// likely, however slightly. So tied tables always have the same.
pub proof fn only_ties_share_a_p_value(t: Table, u: Table) {
  require t.a + t.b == u.a + u.b, t.c + t.d == u.c + u.d, t.a + t.c == u.a + u.c

  claim if t.p_value() returns p {
    if u.p_value() returns q {
      p.is_below(q) == (t.cell_factorials(0) > u.cell_factorials(0))
    }
  }

  if t.p_value() returns p {
    if u.p_value() returns q { fisher.p_values_follow_likelihood(t, u, p, q) }
  }
}

// Nothing is called a discovery if its own p-value is over the cutoff.
pub proof fn no_weak_test_passes(p_values: [Probability], cutoff: Probability, at: Size) {
  require at < p_values.size

  claim if fisher.rank(p_values, cutoff) returns rows {
    if rows[at].passes { not cutoff.is_below(rows[at].p_value) }
  }
}

// A test never passes while one that's at least as significant fails, so ties share their fate.
pub proof fn no_test_is_passed_over(
  p_values: [Probability],
  cutoff: Probability,
  at: Size,
  other: Size,
) {
  require at < p_values.size, other < p_values.size

  claim if fisher.rank(p_values, cutoff) returns rows {
    if rows[at].passes and not rows[other].passes { rows[at].p_value.is_below(rows[other].p_value) }
  }

  if fisher.rank(p_values, cutoff) returns rows {
    spec tests = p_values.size
    prove every j in at..other {
      if meets_threshold(rows[j].p_value, j + 1, tests, cutoff)
          and not rows[at].p_value.is_below(rows[other].p_value) {
        meets_threshold(rows[other].p_value, other + 1, tests, cutoff)
      }
    } by {
      // The test at j is no smaller than the one at `at`, so it's no smaller than the other either.
      probability.order_is_transitive(rows[j].p_value, rows[at].p_value, rows[other].p_value)
      thresholds_only_loosen(rows[j].p_value, j + 1, rows[other].p_value, other + 1, tests, cutoff)
    }
  }
}

// If `p` meets the threshold of its place, a `q` that's no larger meets that of any later place.
proof fn thresholds_only_loosen(
  p: Probability,
  place: Int,
  q: Probability,
  later: Int,
  tests: Int,
  cutoff: Probability,
) {
  require place <= later, 0 <= tests

  claim if meets_threshold(p, place, tests, cutoff) and not p.is_below(q) {
    meets_threshold(q, later, tests, cutoff)
  }
}

// Adjusting never makes a test look more significant than it is, or than one with a smaller or
// equal p-value. So ties have the same adjusted p-value.
pub proof fn adjusting_flatters_no_test(
  p_values: [Probability],
  cutoff: Probability,
  at: Size,
  other: Size,
) {
  require at < p_values.size, other < p_values.size

  claim if fisher.rank(p_values, cutoff) returns rows {
    not rows[at].adjusted.is_below(rows[at].p_value)
  }

  claim if fisher.rank(p_values, cutoff) returns rows {
    if rows[at].adjusted.is_below(rows[other].adjusted) {
      rows[at].p_value.is_below(rows[other].p_value)
    }
  }

  if fisher.rank(p_values, cutoff) returns rows {
    ranking.least_is_no_smaller(rows, at, rows[at].adjusted)
    ranking.least_follows_p_values(rows, at, other, rows[at].adjusted, rows[other].adjusted)
  }
}

// Whatever the list is, the same categories are tested, so none can be chosen for its overlap. This
// has no smallest overlap, so that each has a row. The next law says that one changes no number.
pub proof fn the_list_picks_no_tests(
  universe: [Str],
  list: [Str],
  other_list: [Str],
  categories: [Category],
  cutoff: Probability,
  alternative: Alternative,
  smallest: Size,
  largest: Size?,
) {
  claim if fisher.study(
    universe, list, categories, cutoff, alternative, smallest, largest,
  ) returns a {
    if fisher.study(
      universe, other_list, categories, cutoff, alternative, smallest, largest,
    ) returns b {
      a.rows.size == b.rows.size and a.untested == b.untested and every row in a.rows {
        any other in b.rows { other.index == row.index }
      }
    }
  }
}

// If any category names a gene, a study that isn't refused has counted one. So gene sets that match
// nothing can't look like a study that found nothing.
pub proof fn no_study_is_of_unmatched_genes(
  universe: [Str],
  list: [Str],
  categories: [Category],
  cutoff: Probability,
  alternative: Alternative,
  smallest: Size,
  largest: Size?,
  smallest_overlap: Size,
) {
  require any category in categories {
    any name in category.genes { name != "" }
  }

  claim if fisher.study(
    universe, list, categories, cutoff, alternative, smallest, largest, smallest_overlap,
  ) returns _ {
    any category in categories { genes.measured_count(universe, category.genes) > 0 }
  }
}

// A smallest overlap is like stripping rows out by hand. Those that stay have the numbers that they
// have without it, so it can't make a finding look more significant.
pub proof fn leaving_out_changes_no_row(
  universe: [Str],
  list: [Str],
  categories: [Category],
  cutoff: Probability,
  alternative: Alternative,
  smallest: Size,
  largest: Size?,
  smallest_overlap: Size,
) {
  claim if fisher.study(
    universe, list, categories, cutoff, alternative, smallest, largest, smallest_overlap,
  ) returns a {
    if fisher.study(universe, list, categories, cutoff, alternative, smallest, largest) returns b {
      a.untested == b.untested
        and fisher.have_same_numbers(a.rows, fisher.sharing_at_least(b.rows, smallest_overlap))
    }
  }

  if fisher.study(
    universe, list, categories, cutoff, alternative, smallest, largest, smallest_overlap,
  ) returns a {
    if fisher.study(universe, list, categories, cutoff, alternative, smallest, largest) returns b {
      prove every whole: List<StudyRow> {
        if fisher.ranks_every_test(
          whole, universe, list, categories, cutoff, alternative, smallest, largest,
        ) and identical(a.rows, fisher.sharing_at_least(whole, smallest_overlap)) {
          fisher.have_same_numbers(a.rows, fisher.sharing_at_least(b.rows, smallest_overlap))
        }
      } by {
        fisher.rankings_go_by_counts(
          whole, b.rows, universe, list, categories, universe, list, categories, cutoff,
          alternative, smallest, largest,
        )
        fisher.same_rows_stay(whole, b.rows, smallest_overlap)
      }
    }
  }
}

// Every category is in the result exactly once, and nothing else is.
pub proof fn no_category_vanishes(
  universe: [Str],
  list: [Str],
  categories: [Category],
  cutoff: Probability,
  alternative: Alternative,
  smallest: Size,
  largest: Size?,
  smallest_overlap: Size,
) {
  claim if fisher.study(
    universe, list, categories, cutoff, alternative, smallest, largest, smallest_overlap,
  ) returns study {
    fisher.has_each_once(study, categories)
  }

  if fisher.study(
    universe, list, categories, cutoff, alternative, smallest, largest, smallest_overlap,
  ) returns study {
    prove every whole: List<StudyRow> {
      if fisher.ranks_every_test(
        whole, universe, list, categories, cutoff, alternative, smallest, largest,
      ) and identical(study.rows, fisher.sharing_at_least(whole, smallest_overlap)) {
        fisher.has_each_once(study, categories)
      }
    } by {
      fisher.parts_name_each_once(
        study, whole, universe, list, categories, alternative, smallest, largest, smallest_overlap,
      )
    }
  }
}

// Repeating or reordering genes, or adding empty names, in the universe, the list or any category,
// changes no number in any row.
pub proof fn repeats_and_order_change_nothing(
  universe: [Str],
  list: [Str],
  categories: [Category],
  same_universe: [Str],
  same_list: [Str],
  same_categories: [Category],
  cutoff: Probability,
  alternative: Alternative,
  smallest: Size,
  largest: Size?,
  smallest_overlap: Size,
) {
  require are_same_genes(universe, same_universe), are_same_genes(list, same_list)
  require categories.size == same_categories.size,
    every i in 0..categories.size {
      are_same_genes(categories[i].genes, same_categories[i].genes)
    }

  claim if fisher.study(
    universe, list, categories, cutoff, alternative, smallest, largest, smallest_overlap,
  ) returns a {
    if fisher.study(
      same_universe, same_list, same_categories, cutoff, alternative, smallest, largest,
      smallest_overlap,
    ) returns b {
      fisher.have_same_numbers(a.rows, b.rows)
    }
  }

  prove every i in 0..categories.size {
    genes.count_alike(
      universe,
      list,
      categories[i].genes,
      same_universe,
      same_list,
      same_categories[i].genes,
    )
  } by {
    genes.counts_go_by_names(
      universe,
      list,
      categories[i].genes,
      same_universe,
      same_list,
      same_categories[i].genes,
    )
  }

  prove every whole: List<StudyRow> {
    every same_whole: List<StudyRow> {
      if fisher.ranks_every_test(
        whole, universe, list, categories, cutoff, alternative, smallest, largest,
      )
          and fisher.ranks_every_test(
            same_whole, same_universe, same_list, same_categories, cutoff, alternative, smallest,
            largest,
          ) {
        fisher.have_same_numbers(
          fisher.sharing_at_least(whole, smallest_overlap),
          fisher.sharing_at_least(same_whole, smallest_overlap),
        )
      }
    }
  } by {
    fisher.rankings_go_by_counts(
      whole, same_whole, universe, list, categories, same_universe, same_list, same_categories,
      cutoff, alternative, smallest, largest,
    )
    fisher.same_rows_stay(whole, same_whole, smallest_overlap)
  }
}
