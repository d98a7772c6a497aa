// What a study's result is, in terms of the names that were given. Only claims use this.
part of fisher

// Whether a category is tested. The gene list has no part in it.
pub spec fn Category.is_tested(self, universe: [Str], smallest: Int, largest: Size?) -> Bool {
  size = measured_count(universe, @genes)
  size != 0 and size >= smallest and not (largest is some(most) and size > most)
}

// Whether there's one row for each tested category, and none for any other.
pub spec fn has_row_for_each(
  rows: [StudyRow],
  categories: [Category],
  universe: [Str],
  smallest: Int,
  largest: Size?,
) -> Bool {
  rows.size == categories.count(category => category.is_tested(universe, smallest, largest))
    and rows.all_distinct(row => row.index)
    and (every row in rows {
      row.index < categories.size and categories[row.index].is_tested(universe, smallest, largest)
    })
    and every index, category in categories {
      not category.is_tested(universe, smallest, largest) or any row in rows { row.index == index }
    }
}

// Whether `untested` has these categories' names and sizes, in order.
pub spec fn lists_sizes(untested: [Untested], categories: [Category], universe: [Str]) -> Bool {
  untested.size == categories.size and every i in 0..untested.size {
    untested[i].name == categories[i].name
      and untested[i].size == measured_count(universe, categories[i].genes)
  }
}

// Whether the table counts the universe's different genes, by whether they're in the list and the
// category.
pub spec fn Table.counts(self, universe: [Str], list: [Str], category: [Str]) -> Bool {
  @a == shared_count(universe, list, category)
    and @a + @b == measured_count(universe, list)
    and @a + @c == measured_count(universe, category)
    and @a + @b + @c + @d == once_each(universe).size
}

// Whether `shared` is the genes that are in all three, each once.
pub spec fn are_shared(shared: [Text], universe: [Str], list: [Str], category: [Text]) -> Bool {
  shared.all_distinct(gene => gene) and every gene: Text {
    shared.has(gene) == (universe.has(gene) and list.has(gene) and category.has(gene))
  }
}

// Whether the row has this category's name, table and shared genes.
pub spec fn StudyRow.is_for(self, category: Category, universe: [Str], list: [Str]) -> Bool {
  @name == category.name
    and @table.counts(universe, list, category.genes)
    and are_shared(@shared, universe, list, category.genes)
}

// Whether the fold is (overlap / list size) / (category size / universe size), and the direction
// says how that compares with 1.
pub spec fn StudyRow.has_effect_of_table(self) -> Bool {
  Table { a, b, c, d } = @table
  (top, bottom) = (a * (a + b + c + d), (a + b) * (a + c))
  @fold.is_fraction(top, bottom) and match @direction {
    :enriched => top > bottom
    :depleted => top < bottom
    :neither => top == bottom
  }
}

// Whether the rows are ordered, ranked, adjusted and passed as a plain ranking of just them is.
pub spec fn are_ranked(rows: [StudyRow], cutoff: Probability) -> Bool {
  tests = as_tests(rows)
  ranking.is_smallest_first(tests)
    and ranking.has_exact_ranks(tests)
    and ranking.keeps_ties_in_order(tests)
    and ranking.is_adjusted(tests, cutoff)
}

pub spec fn as_tests(rows: [StudyRow]) -> [Ranked] { rows.map(row => row.as_test()) }

pub spec fn StudyRow.as_test(self) -> Ranked {
  Ranked { index: @index, rank: @rank, p_value: @p_value, adjusted: @adjusted, passes: @passes }
}

// Whether two rows have the same numbers and verdicts, however their fractions are written.
pub spec fn StudyRow.has_numbers_of(self, other: StudyRow) -> Bool {
  @as_test().agrees_with(other.as_test())
    and @table == other.table
    and @fold.is_fraction(other.fold.numerator.value(), other.fold.denominator.value())
    and @direction == other.direction
}
