// What a study's result is, in terms of the names that were given. Only claims use this.
part of fisher

internal spec fn StudyInputs.has_repeated_name(self) -> Bool {
  not @categories.all_distinct(category => category.name)
}

internal spec fn StudyInputs.has_crossed_limits(self) -> Bool {
  @largest is some(most) and @smallest > most
}

internal spec fn StudyInputs.list_misses_universe(self) -> Bool {
  not any gene in @list { has_gene(@universe, gene) }
}

// Whether the categories name at least one gene, and none of those genes is in the universe.
pub spec fn miss_universe(categories: [Category], universe: [Str]) -> Bool {
  (any category in categories {
    any name in category.genes { name != "" }
  })
    and every category in categories {
      every name in category.genes { not has_gene(universe, name) }
    }
}

// Whether a category is tested. The gene list has no part in it.
internal spec fn Category.is_tested(self, given: StudyInputs) -> Bool {
  size = measured_count(given.universe, @genes)
  size != 0 and size >= given.smallest and not (given.largest is some(most) and size > most)
}

// How many genes of the universe a category shares with the list.
internal spec fn Category.overlap(self, given: StudyInputs) -> Int {
  shared_count(given.universe, given.list, @genes)
}

// Whether a category is tested, but shares too few genes with the list to have a row.
internal spec fn Category.is_left_out(self, given: StudyInputs) -> Bool {
  @is_tested(given) and @overlap(given) < given.smallest_overlap
}

// Whether `rows` are what the smallest overlap leaves of a ranking of every tested category.
internal spec fn lists_rows(rows: [StudyRow], given: StudyInputs) -> Bool {
  any whole: List<StudyRow> {
    ranks_every_test(whole, given)
      and identical(rows, sharing_at_least(whole, given.smallest_overlap))
  }
}

// Whether these are a study's rows before any is left out.
internal spec fn ranks_every_test(rows: [StudyRow], given: StudyInputs) -> Bool {
  has_row_for_each(rows, given) and are_exact(rows, given) and are_ranked(rows, given.cutoff)
}

// The rows that a smallest overlap leaves, in the same order.
pub spec fn sharing_at_least(rows: [StudyRow], smallest_overlap: Int) -> [StudyRow] {
  rows.filter(row => row.table.a >= smallest_overlap)
}

// Whether there's one row for each tested category, and none for any other.
internal spec fn has_row_for_each(rows: [StudyRow], given: StudyInputs) -> Bool {
  categories = given.categories
  rows.size == categories.count(category => category.is_tested(given))
    and rows.all_distinct(row => row.index)
    and (every row in rows {
      row.index < categories.size and categories[row.index].is_tested(given)
    })
    and every index, category in categories {
      not category.is_tested(given) or any row in rows { row.index == index }
    }
}

// Whether `dropped` is the list's genes that aren't in the universe, each once.
internal spec fn lists_dropped(dropped: [Text], given: StudyInputs) -> Bool {
  dropped.all_distinct(gene => gene) and every gene: Text {
    dropped.has(gene) == (has_gene(given.list, gene) and not given.universe.has(gene))
  }
}

// Whether `untested` has the name and size of each category that isn't tested, in order.
internal spec fn lists_untested(untested: [Untested], given: StudyInputs) -> Bool {
  categories = given.categories.filter(category => not category.is_tested(given))
  untested.size == categories.size and every i in 0..untested.size {
    untested[i].name == categories[i].name
      and untested[i].size == measured_count(given.universe, categories[i].genes)
  }
}

// Whether `left_out` has the name and overlap of each category that's left out, in order.
internal spec fn lists_left_out(left_out: [LeftOut], given: StudyInputs) -> Bool {
  categories = given.categories.filter(category => category.is_left_out(given))
  left_out.size == categories.size and every i in 0..left_out.size {
    left_out[i].name == categories[i].name and left_out[i].overlap == categories[i].overlap(given)
  }
}

// Whether the table counts the universe's different genes, by whether they're in the list and the
// category.
pub spec fn Table.counts(self, universe: [Str], list: [Str], category: [Str]) -> Bool {
  @a == shared_count(universe, list, category)
    and @a + @b == measured_count(universe, list)
    and @a + @c == measured_count(universe, category)
    and @a + @b + @c + @d == once_each(universe).size
}

// Whether `shared` is the genes that are in all three, each once.
pub spec fn are_shared(shared: [Text], universe: [Str], list: [Str], category: [Text]) -> Bool {
  shared.all_distinct(gene => gene) and every gene: Text {
    shared.has(gene) == (has_gene(universe, gene) and list.has(gene) and category.has(gene))
  }
}

// Whether the row has this category's name, table and shared genes.
pub spec fn StudyRow.is_for(self, category: Category, universe: [Str], list: [Str]) -> Bool {
  @name == category.name
    and @table.counts(universe, list, category.genes)
    and are_shared(@shared, universe, list, category.genes)
}

// Whether the fold is (overlap / list size) / (category size / universe size), and the direction
// says how that compares with 1.
pub spec fn StudyRow.has_effect_of_table(self) -> Bool {
  Table { a, b, c, d } = @table
  (top, bottom) = (a * (a + b + c + d), (a + b) * (a + c))
  @fold.is_fraction(top, bottom) and match @direction {
    :enriched => top > bottom
    :depleted => top < bottom
    :neither => top == bottom
  }
}

// Whether each row has its own category's name, table and shared genes, and that table's p-value
// and effect.
internal spec fn are_exact(rows: [StudyRow], given: StudyInputs) -> Bool {
  every row in rows {
    row.index < given.categories.size
      and row.is_for(given.categories[row.index], given.universe, given.list)
      and row.table.has_p_value(given.alternative, row.p_value)
      and row.has_effect_of_table()
  }
}

// Whether the rows are ordered, ranked, adjusted and passed as a plain ranking of just them is.
pub spec fn are_ranked(rows: [StudyRow], cutoff: Probability) -> Bool {
  tests = as_tests(rows)
  ranking.is_smallest_first(tests)
    and ranking.has_exact_ranks(tests)
    and ranking.keeps_ties_in_order(tests)
    and ranking.is_adjusted(tests, cutoff)
}

pub spec fn as_tests(rows: [StudyRow]) -> [Ranked] { rows.map(row => row.as_test()) }

pub spec fn StudyRow.as_test(self) -> Ranked {
  Ranked { index: @index, rank: @rank, p_value: @p_value, adjusted: @adjusted, passes: @passes }
}

// Whether two rows have the same numbers and verdicts, however their fractions are written.
pub spec fn StudyRow.has_numbers_of(self, other: StudyRow) -> Bool {
  @as_test().agrees_with(other.as_test())
    and @table == other.table
    and @fold.is_fraction(other.fold.numerator.value(), other.fold.denominator.value())
    and @direction == other.direction
}

pub spec fn have_same_numbers(a: [StudyRow], b: [StudyRow]) -> Bool {
  a.size == b.size and every i in 0..a.size { a[i].has_numbers_of(b[i]) }
}

// How often the result names a category, as a row, as left out or as untested.
pub spec fn Study.times_named(self, name: Text) -> Int {
  @rows.count(row => row.name == name)
    + @left_out.count(each => each.name == name)
    + @untested.count(each => each.name == name)
}

// Whether the result names each of the categories once, and nothing else.
pub spec fn has_each_once(study: Study, categories: [Category]) -> Bool {
  every name: Text { study.times_named(name) == Int(has_name(categories, name)) }
}

spec fn has_name(categories: [Category], name: Text) -> Bool {
  any category in categories { category.name == name }
}

// Whether two studies have the same settings, and genes that differ only in their order, their
// repeats and their empty names.
internal spec fn StudyInputs.is_reordering_of(self, other: StudyInputs) -> Bool {
  @tests_as(other)
    and @smallest_overlap == other.smallest_overlap
    and genes.are_same_genes(@universe, other.universe)
    and genes.are_same_genes(@list, other.list)
    and @categories.size == other.categories.size
    and every i in 0..@categories.size {
      genes.are_same_genes(@categories[i].genes, other.categories[i].genes)
    }
}

// Whether two studies have the same cutoff, alternative and size limits.
internal spec fn StudyInputs.tests_as(self, other: StudyInputs) -> Bool {
  identical(@cutoff, other.cutoff)
    and @alternative == other.alternative
    and @smallest == other.smallest
    and @largest == other.largest
}
