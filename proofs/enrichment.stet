// Terms and lemmas that connect a study's steps to its definition.
part of fisher

spec fn are_rising(tested: [TestedCategory]) -> Bool {
  every i in 0..tested.size {
    every j in 0..i { tested[j].index < tested[i].index }
  }
}

spec fn TestedCategory.is_for(self, category: Category, universe: [Str], list: [Str]) -> Bool {
  @name == category.name
    and @table.counts(universe, list, category.genes)
    and are_shared(@shared, universe, list, category.genes)
}

// Whether `tested` has each of these categories that's tested, in order.
spec fn are_tests_of(tested: [TestedCategory], categories: [Category], given: StudyInputs) -> Bool {
  tested.size == categories.count(category => category.is_tested(given))
    and are_rising(tested)
    and (every entry in tested {
      entry.index < categories.size
        and categories[entry.index].is_tested(given)
        and entry.is_for(categories[entry.index], given.universe, given.list)
    })
    and every i in 0..categories.size {
      not categories[i].is_tested(given) or any entry in tested { entry.index == i }
    }
}

spec fn are_left_out_of(
  left_out: [LeftOut],
  tested: [TestedCategory],
  smallest_overlap: Int,
) -> Bool {
  few = tested.filter(entry => entry.table.a < smallest_overlap)
  left_out.size == few.size and every i in 0..few.size {
    left_out[i].name == few[i].name and left_out[i].overlap == few[i].table.a
  }
}

proof fn left_out_follows_tests(left_out: [LeftOut], tested: [TestedCategory], given: StudyInputs) {
  require are_tests_of(tested, given.categories, given)
  require are_left_out_of(left_out, tested, given.smallest_overlap)

  claim lists_left_out(left_out, given)

  same_are_left_out(tested, given.categories, given)
}

proof fn same_are_left_out(tested: [TestedCategory], categories: [Category], given: StudyInputs) {
  spec few = tested.filter(entry => entry.table.a < given.smallest_overlap)
  spec left_out = categories.filter(category => category.is_left_out(given))

  require are_tests_of(tested, categories, given)
  decreases categories.size

  claim few.size == left_out.size and every i in 0..few.size {
    few[i].name == left_out[i].name and few[i].table.a == left_out[i].overlap(given)
  }

  if categories.last() is some(last) {
    spec earlier = if last.is_tested(given) { tested[..tested.size - 1] } else { tested }
    same_are_left_out(earlier, categories[..categories.size - 1], given)
  }
}

spec fn TestedCategory.is_in(self, row: StudyRow) -> Bool {
  row.index == @index and row.name == @name and row.table == @table and row.shared == @shared
}

spec fn is_row_of(row: StudyRow, test: Ranked, entry: TestedCategory) -> Bool {
  entry.is_in(row)
    and row.has_effect_of_table()
    and identical(row.p_value, test.p_value)
    and identical(row.adjusted, test.adjusted)
    and row.rank == test.rank
    and row.passes == test.passes
}

spec fn are_rows_of(rows: [StudyRow], ranked: [Ranked], tested: [TestedCategory]) -> Bool {
  rows.size == ranked.size and ranked.size == tested.size and every i in 0..rows.size {
    ranked[i].index < tested.size and is_row_of(rows[i], ranked[i], tested[ranked[i].index])
  }
}

proof fn rows_cover_tests(rows: [StudyRow], ranked: [Ranked], tested: [TestedCategory]) {
  require are_rising(tested), are_rows_of(rows, ranked, tested)
  require ranked.all_distinct(test => test.index)

  claim rows.all_distinct(row => row.index)
  claim every row in rows {
    any entry in tested { entry.is_in(row) }
  }

  claim every entry in tested {
    any row in rows { row.index == entry.index }
  }

  spec indexes = tested.map(entry => entry.index)
  pigeonhole(rows, row => row.index, indexes)
}

// The rows have the categories' positions in place of the tests', but those are in the same order.
proof fn rows_keep_ranking(
  rows: [StudyRow],
  ranked: [Ranked],
  tested: [TestedCategory],
  cutoff: Probability,
) {
  require are_rising(tested), are_rows_of(rows, ranked, tested)
  require ranking.is_smallest_first(ranked), ranking.has_exact_ranks(ranked)
  require ranking.keeps_ties_in_order(ranked), ranking.is_adjusted(ranked, cutoff)

  claim are_ranked(rows, cutoff)

  prove every i in 0..rows.size {
    ranking.is_least_scaled(rows[i].adjusted, as_tests(rows), i)
  } by {
    ranking.least_goes_by_p_values(rows[i].adjusted, ranked, as_tests(rows), i)
  }
}

// Whether each of the other rows' categories has the same table in `rows`.
spec fn has_tables_of(rows: [StudyRow], others: [StudyRow]) -> Bool {
  every other in others {
    any row in rows { row.index == other.index and row.table == other.table }
  }
}

spec fn follow_from_tables(
  rows: [StudyRow],
  alternative: Alternative,
  cutoff: Probability,
) -> Bool {
  rows.all_distinct(row => row.index) and are_ranked(rows, cutoff) and every row in rows {
    row.table.has_p_value(alternative, row.p_value) and row.has_effect_of_table()
  }
}

// Whatever the list is, the same categories have rows before any is left out.
internal proof fn tests_ignore_list(a: [StudyRow], b: [StudyRow], given: StudyInputs, list: [Str]) {
  require has_row_for_each(a, given), has_row_for_each(b, StudyInputs { ..given, list })

  claim a.size == b.size and every row in a {
    any other in b { other.index == row.index }
  }
}

spec fn StudyInputs.names_for(self, category: Category) -> genes.Names {
  genes.Names { universe: @universe, list: @list, category: category.genes }
}

// Whether two studies test in the same way, and their genes give the same counts.
spec fn StudyInputs.counts_as(self, other: StudyInputs) -> Bool {
  @tests_as(other)
    and @categories.size == other.categories.size
    and every i in 0..@categories.size {
      genes.count_alike(@names_for(@categories[i]), other.names_for(other.categories[i]))
    }
}

internal proof fn reordering_keeps_counts(given: StudyInputs, same: StudyInputs) {
  require given.is_reordering_of(same)

  claim given.counts_as(same)

  prove every i in 0..given.categories.size {
    genes.count_alike(given.names_for(given.categories[i]), same.names_for(same.categories[i]))
  } by {
    genes.counts_go_by_names(
      given.names_for(given.categories[i]),
      same.names_for(same.categories[i]),
    )
  }
}

// Two studies that count alike have the same numbers in the rows that both keep.
internal proof fn rows_go_by_counts(
  a: [StudyRow],
  given: StudyInputs,
  b: [StudyRow],
  same: StudyInputs,
) {
  spec least = given.smallest_overlap

  require given.counts_as(same), lists_rows(a, given), lists_rows(b, same)

  claim if same.smallest_overlap == least { have_same_numbers(a, b) }
  claim if same.smallest_overlap == 0 { have_same_numbers(a, sharing_at_least(b, least)) }

  prove every whole: List<StudyRow> {
    every same_whole: List<StudyRow> {
      if ranks_every_test(whole, given) and ranks_every_test(same_whole, same) {
        have_same_numbers(sharing_at_least(whole, least), sharing_at_least(same_whole, least))
      }
    }
  } by {
    rankings_go_by_counts(whole, given, same_whole, same)
    same_rows_stay(whole, same_whole, least)
  }
}

// Two studies that count alike have the same numbers, before any row is left out.
proof fn rankings_go_by_counts(
  a: [StudyRow],
  given: StudyInputs,
  b: [StudyRow],
  same: StudyInputs,
) {
  require given.counts_as(same), ranks_every_test(a, given), ranks_every_test(b, same)

  claim have_same_numbers(a, b)

  prove every row in a {
    any other in b { other.index == row.index }
  }

  prove every row in b {
    any other in a { other.index == row.index }
  }

  prove every row in a {
    every other in b { other.index != row.index or other.table == row.table }
  }

  rows_go_by_tables(a, b, given.alternative, given.cutoff)
}

// The categories' tables settle every other number in a study.
proof fn rows_go_by_tables(
  a: [StudyRow],
  b: [StudyRow],
  alternative: Alternative,
  cutoff: Probability,
) {
  require has_tables_of(a, b), has_tables_of(b, a)
  require follow_from_tables(a, alternative, cutoff), follow_from_tables(b, alternative, cutoff)

  claim a.size == b.size and every i in 0..a.size { a[i].has_numbers_of(b[i]) }

  tests_go_by_tables(a, b, alternative, cutoff)
  tests_go_by_tables(b, a, alternative, cutoff)
  ranking.rankings_agree(as_tests(a), as_tests(b), cutoff)
  prove every i in 0..a.size { a[i].has_numbers_of(b[i]) } by { effect_goes_by_table(a[i], b[i]) }
}

proof fn same_rows_stay(a: [StudyRow], b: [StudyRow], smallest_overlap: Int) {
  require have_same_numbers(a, b)
  decreases a.size

  claim have_same_numbers(
    sharing_at_least(a, smallest_overlap),
    sharing_at_least(b, smallest_overlap),
  )

  if a.size > 0 {
    same_rows_stay(a[..a.size - 1], b[..b.size - 1], smallest_overlap)
  }
}

proof fn tests_go_by_tables(
  a: [StudyRow],
  b: [StudyRow],
  alternative: Alternative,
  cutoff: Probability,
) {
  require has_tables_of(b, a)
  require follow_from_tables(a, alternative, cutoff), follow_from_tables(b, alternative, cutoff)

  claim a.size <= b.size
  claim every x in as_tests(a) {
    any y in as_tests(b) { x.is_same_test(y) }
  }

  pigeonhole(a, row => row.index, b.map(row => row.index))
  prove every i in 0..a.size {
    any y in as_tests(b) { a[i].as_test().is_same_test(y) }
  } by {
    if b.find_where(row => row.index == a[i].index and row.table == a[i].table) is some(j) {
      p_value_goes_by_table(a[i].table, alternative, a[i].p_value, b[j].p_value)
      prove a[i].as_test().is_same_test(as_tests(b)[j])
    }
  }
}

proof fn p_value_goes_by_table(
  table: Table,
  alternative: Alternative,
  p: Probability,
  q: Probability,
) {
  require table.has_p_value(alternative, p), table.has_p_value(alternative, q)

  claim ranking.are_equal(p, q)
}

proof fn effect_goes_by_table(a: StudyRow, b: StudyRow) {
  require a.table == b.table, a.has_effect_of_table(), b.has_effect_of_table()

  claim a.fold.is_fraction(b.fold.numerator.value(), b.fold.denominator.value())
  claim a.direction == b.direction

  spec t = a.table
  same_fraction(a.fold, b.fold, t.a * (t.a + t.b + t.c + t.d), (t.a + t.b) * (t.a + t.c))
}

proof fn same_fraction(x: Fraction, y: Fraction, top: Int, bottom: Int) {
  require x.is_fraction(top, bottom), y.is_fraction(top, bottom)

  claim x.is_fraction(y.numerator.value(), y.denominator.value())
}

// The rows, the left-out categories and the untested ones divide the categories among them.
internal proof fn parts_name_each_once(study: Study, given: StudyInputs) {
  spec categories = given.categories
  spec kept = with_rows(given)
  spec left_out = categories.filter(category => category.is_left_out(given))
  spec untested = categories.filter(category => not category.is_tested(given))

  require categories.all_distinct(category => category.name), lists_rows(study.rows, given)
  require lists_left_out(study.left_out, given), lists_untested(study.untested, given)

  claim has_each_once(study, categories)

  prove every name: Text { study.times_named(name) == Int(has_name(categories, name)) } by {
    prove every whole: List<StudyRow> {
      if ranks_every_test(whole, given)
          and identical(study.rows, sharing_at_least(whole, given.smallest_overlap)) {
        study.rows.count(row => row.name == name) == Int(has_name(kept, name))
      }
    } by {
      rows_name_each_once(whole, given, name)
    }

    same_names_count_once(study.left_out, each => each.name, left_out, name)
    same_names_count_once(study.untested, each => each.name, untested, name)
    prove Int(has_name(kept, name)) + Int(has_name(left_out, name)) + Int(has_name(untested, name))
      == Int(has_name(categories, name))
  }
}

proof fn rows_name_each_once(whole: [StudyRow], given: StudyInputs, name: Text) {
  spec rows = sharing_at_least(whole, given.smallest_overlap)

  require given.categories.all_distinct(category => category.name)
  require has_row_for_each(whole, given), are_exact(whole, given)

  claim rows.count(row => row.name == name) == Int(has_name(with_rows(given), name))

  prove whole.all_distinct(row => row.name)
  counts_once(rows, row => row.name, name)
}

// The categories that should have a row.
spec fn with_rows(given: StudyInputs) -> [Category] {
  given.categories.filter(category => category.is_tested(given) and not category.is_left_out(given))
}

// A list that has these categories' names has each of them once.
proof fn same_names_count_once<T: Exact>(
  xs: [T],
  name_of: fn(T) -> Text,
  categories: [Category],
  name: Text,
) {
  require categories.all_distinct(category => category.name)
  require xs.size == categories.size, every i in 0..xs.size { name_of(xs[i]) == categories[i].name }

  claim xs.count(x => name_of(x) == name) == Int(has_name(categories, name))

  // Its names are distinct, since the categories' are.
  counts_once(xs, name_of, name)
}

proof fn counts_once<T: Exact>(xs: [T], name_of: fn(T) -> Text, name: Text) {
  require xs.all_distinct(x => name_of(x))
  decreases xs.size

  claim xs.count(x => name_of(x) == name) == Int(any x in xs { name_of(x) == name })

  if xs.size > 0 { counts_once(xs[..xs.size - 1], name_of, name) }
}
