// What a study's result is, in terms of the names that were given. Only claims use this.
part of fisher

// Whether the categories name at least one gene, and none of those genes is in the universe.
pub spec fn miss_universe(categories: [Category], universe: [Str]) -> Bool {
  (any category in categories {
    any name in category.genes { name != "" }
  })
    and every category in categories {
      every name in category.genes { not has_gene(universe, name) }
    }
}

// Whether a category is tested. The gene list has no part in it.
pub spec fn Category.is_tested(self, universe: [Str], smallest: Int, largest: Size?) -> Bool {
  size = measured_count(universe, @genes)
  size != 0 and size >= smallest and not (largest is some(most) and size > most)
}

// Whether a category is tested, but shares too few genes with the list to have a row.
pub spec fn Category.is_left_out(
  self,
  universe: [Str],
  list: [Str],
  smallest: Int,
  largest: Size?,
  smallest_overlap: Int,
) -> Bool {
  @is_tested(universe, smallest, largest)
    and shared_count(universe, list, @genes) < smallest_overlap
}

// The rows that a smallest overlap leaves, in the same order.
pub spec fn sharing_at_least(rows: [StudyRow], smallest_overlap: Int) -> [StudyRow] {
  rows.filter(row => row.table.a >= smallest_overlap)
}

// Whether there's one row for each tested category, and none for any other.
pub spec fn has_row_for_each(
  rows: [StudyRow],
  categories: [Category],
  universe: [Str],
  smallest: Int,
  largest: Size?,
) -> Bool {
  rows.size == categories.count(category => category.is_tested(universe, smallest, largest))
    and rows.all_distinct(row => row.index)
    and (every row in rows {
      row.index < categories.size and categories[row.index].is_tested(universe, smallest, largest)
    })
    and every index, category in categories {
      not category.is_tested(universe, smallest, largest) or any row in rows { row.index == index }
    }
}

// Whether `untested` has these categories' names and sizes, in order.
pub spec fn lists_sizes(untested: [Untested], categories: [Category], universe: [Str]) -> Bool {
  untested.size == categories.size and every i in 0..untested.size {
    untested[i].name == categories[i].name
      and untested[i].size == measured_count(universe, categories[i].genes)
  }
}

// Whether `left_out` has these categories' names and numbers of shared genes, in order.
pub spec fn lists_overlaps(
  left_out: [LeftOut],
  categories: [Category],
  universe: [Str],
  list: [Str],
) -> Bool {
  left_out.size == categories.size and every i in 0..left_out.size {
    left_out[i].name == categories[i].name
      and left_out[i].overlap == shared_count(universe, list, categories[i].genes)
  }
}

// Whether the table counts the universe's different genes, by whether they're in the list and the
// category.
pub spec fn Table.counts(self, universe: [Str], list: [Str], category: [Str]) -> Bool {
  @a == shared_count(universe, list, category)
    and @a + @b == measured_count(universe, list)
    and @a + @c == measured_count(universe, category)
    and @a + @b + @c + @d == once_each(universe).size
}

// Whether `shared` is the genes that are in all three, each once.
pub spec fn are_shared(shared: [Text], universe: [Str], list: [Str], category: [Text]) -> Bool {
  shared.all_distinct(gene => gene) and every gene: Text {
    shared.has(gene) == (has_gene(universe, gene) and list.has(gene) and category.has(gene))
  }
}

// Whether the row has this category's name, table and shared genes.
pub spec fn StudyRow.is_for(self, category: Category, universe: [Str], list: [Str]) -> Bool {
  @name == category.name
    and @table.counts(universe, list, category.genes)
    and are_shared(@shared, universe, list, category.genes)
}

// Whether the fold is (overlap / list size) / (category size / universe size), and the direction
// says how that compares with 1.
pub spec fn StudyRow.has_effect_of_table(self) -> Bool {
  Table { a, b, c, d } = @table
  (top, bottom) = (a * (a + b + c + d), (a + b) * (a + c))
  @fold.is_fraction(top, bottom) and match @direction {
    :enriched => top > bottom
    :depleted => top < bottom
    :neither => top == bottom
  }
}

// Whether each row has its own category's name, table and shared genes, and that table's p-value
// and effect.
pub spec fn are_exact(
  rows: [StudyRow],
  categories: [Category],
  universe: [Str],
  list: [Str],
  alternative: Alternative,
) -> Bool {
  every row in rows {
    row.index < categories.size
      and row.is_for(categories[row.index], universe, list)
      and row.table.has_p_value(alternative, row.p_value)
      and row.has_effect_of_table()
  }
}

// Whether the rows are ordered, ranked, adjusted and passed as a plain ranking of just them is.
pub spec fn are_ranked(rows: [StudyRow], cutoff: Probability) -> Bool {
  tests = as_tests(rows)
  ranking.is_smallest_first(tests)
    and ranking.has_exact_ranks(tests)
    and ranking.keeps_ties_in_order(tests)
    and ranking.is_adjusted(tests, cutoff)
}

// Whether these are a study's rows before any is left out.
pub spec fn ranks_every_test(
  rows: [StudyRow],
  universe: [Str],
  list: [Str],
  categories: [Category],
  cutoff: Probability,
  alternative: Alternative,
  smallest: Int,
  largest: Size?,
) -> Bool {
  has_row_for_each(rows, categories, universe, smallest, largest)
    and are_exact(rows, categories, universe, list, alternative)
    and are_ranked(rows, cutoff)
}

pub spec fn as_tests(rows: [StudyRow]) -> [Ranked] { rows.map(row => row.as_test()) }

pub spec fn StudyRow.as_test(self) -> Ranked {
  Ranked { index: @index, rank: @rank, p_value: @p_value, adjusted: @adjusted, passes: @passes }
}

// Whether two rows have the same numbers and verdicts, however their fractions are written.
pub spec fn StudyRow.has_numbers_of(self, other: StudyRow) -> Bool {
  @as_test().agrees_with(other.as_test())
    and @table == other.table
    and @fold.is_fraction(other.fold.numerator.value(), other.fold.denominator.value())
    and @direction == other.direction
}

pub spec fn have_same_numbers(a: [StudyRow], b: [StudyRow]) -> Bool {
  a.size == b.size and every i in 0..a.size { a[i].has_numbers_of(b[i]) }
}

// How often the result names a category, as a row, as left out or as untested.
pub spec fn Study.times_named(self, name: Text) -> Int {
  @rows.count(row => row.name == name)
    + @left_out.count(each => each.name == name)
    + @untested.count(each => each.name == name)
}

// Whether the result names each of the categories once, and nothing else.
pub spec fn has_each_once(study: Study, categories: [Category]) -> Bool {
  every name: Text { study.times_named(name) == Int(has_name(categories, name)) }
}

spec fn has_name(categories: [Category], name: Text) -> Bool {
  any category in categories { category.name == name }
}
