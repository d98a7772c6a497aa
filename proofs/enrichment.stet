// Terms and lemmas that connect a study's steps to its definition.
part of fisher

spec fn are_rising(tested: [Counted]) -> Bool {
  every i in 0..tested.size {
    every j in 0..i { tested[j].index < tested[i].index }
  }
}

spec fn Counted.is_for(self, category: Category, universe: [Str], list: [Str]) -> Bool {
  @name == category.name
    and @table.counts(universe, list, category.genes)
    and are_shared(@shared, universe, list, category.genes)
}

spec fn Counted.is_in(self, row: StudyRow) -> Bool {
  row.index == @index and row.name == @name and row.table == @table and row.shared == @shared
}

spec fn is_row_of(row: StudyRow, test: Ranked, counted: Counted) -> Bool {
  counted.is_in(row)
    and row.has_effect_of_table()
    and identical(row.p_value, test.p_value)
    and identical(row.adjusted, test.adjusted)
    and row.rank == test.rank
    and row.passes == test.passes
}

spec fn are_rows_of(rows: [StudyRow], ranked: [Ranked], tested: [Counted]) -> Bool {
  rows.size == ranked.size and ranked.size == tested.size and every i in 0..rows.size {
    ranked[i].index < tested.size and is_row_of(rows[i], ranked[i], tested[ranked[i].index])
  }
}

proof fn rows_cover_tests(rows: [StudyRow], ranked: [Ranked], tested: [Counted]) {
  require are_rising(tested), are_rows_of(rows, ranked, tested)
  require ranked.all_distinct(test => test.index)

  claim rows.all_distinct(row => row.index)
  claim every row in rows {
    any counted in tested { counted.is_in(row) }
  }

  claim every counted in tested {
    any row in rows { row.index == counted.index }
  }

  spec indexes = tested.map(counted => counted.index)
  prove rows.all_distinct(row => row.index)
  pigeonhole(rows, row => row.index, indexes)
}

// The rows have the categories' positions in place of the tests', but those are in the same order.
proof fn rows_keep_ranking(
  rows: [StudyRow],
  ranked: [Ranked],
  tested: [Counted],
  cutoff: Probability,
) {
  require are_rising(tested), are_rows_of(rows, ranked, tested)
  require ranking.is_smallest_first(ranked), ranking.has_exact_ranks(ranked)
  require ranking.keeps_ties_in_order(ranked), ranking.is_adjusted(ranked, cutoff)

  claim are_ranked(rows, cutoff)

  prove every i in 0..rows.size {
    ranking.is_least_scaled(rows[i].adjusted, as_tests(rows), i)
  } by {
    ranking.least_goes_by_p_values(rows[i].adjusted, ranked, as_tests(rows), i)
  }
}
