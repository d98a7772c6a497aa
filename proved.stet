// Laws that the package keeps. A law is its `require` and `claim` lines. The lines after those only
// cite the lemmas in proofs/ that prove it.
import ./fisher { Probability, Study, StudyInputs, Table }
import ./genes
import ./ranking

// Swapping the rows, swapping the columns or turning the rows into columns gives the same two-sided
// result.
pub proof fn turning_changes_nothing(t: Table, turned: Table) {
  require turned == Table { a: t.c, b: t.d, c: t.a, d: t.b }
    or turned == Table { a: t.b, b: t.a, c: t.d, d: t.c }
    or turned == Table { a: t.a, b: t.c, c: t.b, d: t.d }

  claim if t.p_value() returns p {
    if turned.p_value() returns q { identical(p, q) }
  }
}

// Of two tables with the same margins, one has the smaller two-sided p-value exactly when it's less
// likely, however slightly. So tied tables always have the same.
pub proof fn only_ties_share_a_p_value(t: Table, u: Table) {
  require t.a + t.b == u.a + u.b, t.c + t.d == u.c + u.d, t.a + t.c == u.a + u.c

  claim if t.p_value() returns p {
    if u.p_value() returns q {
      p.is_below(q) == (t.cell_factorials(0) > u.cell_factorials(0))
    }
  }

  if t.p_value() returns p {
    if u.p_value() returns q { fisher.p_values_follow_likelihood(t, u, p, q) }
  }
}

// Nothing is called a discovery if its own p-value is over the cutoff.
pub proof fn no_weak_test_passes(p_values: [Probability], cutoff: Probability, at: Size) {
  require at < p_values.size

  claim if fisher.rank(p_values, cutoff) returns rows {
    if rows[at].passes { not cutoff.is_below(rows[at].p_value) }
  }
}

// A test never passes while one that's at least as significant fails, so ties share their fate.
pub proof fn no_test_is_passed_over(
  p_values: [Probability],
  cutoff: Probability,
  at: Size,
  other: Size,
) {
  require at < p_values.size, other < p_values.size

  claim if fisher.rank(p_values, cutoff) returns rows {
    if rows[at].passes and not rows[other].passes { rows[at].p_value.is_below(rows[other].p_value) }
  }

  if fisher.rank(p_values, cutoff) returns rows {
    ranking.passing_follows_p_values(rows, at, other, cutoff)
  }
}

// Adjusting never makes a test look more significant than it is, or than one with a smaller or
// equal p-value. So ties have the same adjusted p-value.
pub proof fn adjusting_flatters_no_test(
  p_values: [Probability],
  cutoff: Probability,
  at: Size,
  other: Size,
) {
  require at < p_values.size, other < p_values.size

  claim if fisher.rank(p_values, cutoff) returns rows {
    not rows[at].adjusted.is_below(rows[at].p_value)
  }

  claim if fisher.rank(p_values, cutoff) returns rows {
    if rows[at].adjusted.is_below(rows[other].adjusted) {
      rows[at].p_value.is_below(rows[other].p_value)
    }
  }

  if fisher.rank(p_values, cutoff) returns rows {
    ranking.least_is_no_smaller(rows, at, rows[at].adjusted)
    ranking.least_follows_p_values(rows, at, other, rows[at].adjusted, rows[other].adjusted)
  }
}

// The call that the laws below are about.
fn study_of(given: StudyInputs) -> Study {
  fisher.study(
    given.universe, given.list, given.categories, given.cutoff, given.alternative, given.smallest,
    given.largest, given.smallest_overlap,
  )
}

// The same call with no smallest overlap given.
fn whole_study_of(given: StudyInputs) -> Study {
  fisher.study(
    given.universe, given.list, given.categories, given.cutoff, given.alternative, given.smallest,
    given.largest,
  )
}

// With no smallest overlap, the rows are a ranking of every tested category, and none is left out.
pub proof fn nothing_is_left_out_unasked(given: StudyInputs) {
  claim if whole_study_of(given) returns study {
    fisher.ranks_every_test(study.rows, given) and study.left_out.is_empty()
  }
}

// Whatever the list is, the same categories are tested, so none can be chosen for its overlap. This
// has no smallest overlap, so that each has a row. `leaving_out_changes_no_row` covers the rest.
pub proof fn the_list_picks_no_tests(given: StudyInputs, other_list: [Str]) {
  spec relisted = StudyInputs { ..given, list: other_list }

  claim if whole_study_of(given) returns a {
    if whole_study_of(relisted) returns b {
      a.rows.size == b.rows.size and a.untested == b.untested and every row in a.rows {
        any other in b.rows { other.index == row.index }
      }
    }
  }

  // Each study has a row for every category that it tests.
  nothing_is_left_out_unasked(given)
  nothing_is_left_out_unasked(relisted)
  if whole_study_of(given) returns a {
    if whole_study_of(relisted) returns b {
      fisher.tests_ignore_list(a.rows, b.rows, given, other_list)
    }
  }
}

// If any category names a gene, a study that isn't refused has counted one. So gene sets that match
// nothing can't look like a study that found nothing.
pub proof fn no_study_is_of_unmatched_genes(given: StudyInputs) {
  require any category in given.categories {
    any name in category.genes { name != "" }
  }

  claim if study_of(given) returns _ {
    any category in given.categories { genes.measured_count(given.universe, category.genes) > 0 }
  }
}

// No row rests on fewer genes than the smallest overlap.
pub proof fn no_row_shares_too_few(given: StudyInputs) {
  claim if study_of(given) returns study {
    every row in study.rows {
      given.categories[row.index].overlap(given) >= given.smallest_overlap
    }
  }
}

// A smallest overlap is like stripping rows out by hand. Those that stay have the numbers that they
// have without it, so it can't make a finding look more significant.
pub proof fn leaving_out_changes_no_row(given: StudyInputs) {
  claim if study_of(given) returns a {
    if whole_study_of(given) returns b {
      a.untested == b.untested
        and fisher.have_same_numbers(
          a.rows,
          fisher.sharing_at_least(b.rows, given.smallest_overlap),
        )
    }
  }

  if study_of(given) returns a {
    if whole_study_of(given) returns b {
      fisher.rows_go_by_counts(a.rows, given, b.rows, StudyInputs { ..given, smallest_overlap: 0 })
    }
  }
}

// Every category is in the result exactly once, and nothing else is.
pub proof fn no_category_vanishes(given: StudyInputs) {
  claim if study_of(given) returns study { fisher.has_each_once(study, given.categories) }

  if study_of(given) returns study { fisher.parts_name_each_once(study, given) }
}

// Repeating or reordering genes, or adding empty names, in the universe, the list or any category,
// changes no number in any row.
pub proof fn repeats_and_order_change_nothing(given: StudyInputs, same: StudyInputs) {
  require given.is_reordering_of(same)

  claim if study_of(given) returns a {
    if study_of(same) returns b { fisher.have_same_numbers(a.rows, b.rows) }
  }

  fisher.reordering_keeps_counts(given, same)
  if study_of(given) returns a {
    if study_of(same) returns b { fisher.rows_go_by_counts(a.rows, given, b.rows, same) }
  }
}
