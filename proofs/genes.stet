// Lemmas about counting different names.
part of genes

// Two lists with the same names, each once, are the same length.
proof fn same_names_same_size<Name: Exact>(xs: [Name], ys: [Name]) {
  require xs.all_distinct(x => x), ys.all_distinct(y => y)
  require every x in xs { ys.has(x) }, every y in ys { xs.has(y) }

  claim xs.size == ys.size

  pigeonhole(xs, x => x, ys)
  pigeonhole(ys, y => y, xs)
}

// So any test picks out as many names from one as from the other.
proof fn same_names_same_count<Name: Exact>(xs: [Name], ys: [Name], test: fn(Name) -> Bool) {
  require xs.all_distinct(x => x), ys.all_distinct(y => y)
  require every x in xs { ys.has(x) }, every y in ys { xs.has(y) }

  claim xs.count(x => test(x)) == ys.count(y => test(y))

  same_names_same_size(xs.filter(x => test(x)), ys.filter(y => test(y)))
}

// A list of just the names that pass a test, each once, is as long as their count.
proof fn size_is_count<Name: Exact>(picked: [Name], xs: [Name], test: fn(Name) -> Bool) {
  require picked.all_distinct(x => x), xs.all_distinct(x => x)
  require every x in picked { xs.has(x) and test(x) },
    every x in xs { not test(x) or picked.has(x) }

  claim picked.size == xs.count(x => test(x))

  same_names_same_size(picked, xs.filter(x => test(x)))
}

proof fn GeneList.keys_are_measured(self, universe: [Str], list: [Str]) {
  require @is_of(universe, list)

  claim @universe.keys().all_distinct(gene => gene)
  claim every gene in @universe.keys() { once_each(universe).has(gene) }
  claim every gene in once_each(universe) { @universe.keys().has(gene) }
}

pub proof fn GeneList.sizes_are_counts(self, universe: [Str], list: [Str]) {
  require @is_of(universe, list)

  claim @universe_size() == once_each(universe).size, @size() == measured_count(universe, list)
  claim (@size() > 0) == any gene in list { has_gene(universe, gene) }

  // The set's keys are the universe's genes, so either can be counted.
  @keys_are_measured(universe, list)
  same_names_same_size(@universe.keys(), once_each(universe))
  same_names_same_count(@universe.keys(), once_each(universe), gene => list.has(gene))

  // Saying this first keeps the search short.
  prove @listed.keys().all_distinct(gene => gene)
  prove every gene in @universe.keys() { not list.has(gene) or @listed.keys().has(gene) }
  size_is_count(@listed.keys(), @universe.keys(), gene => list.has(gene))
}

pub proof fn GeneList.overlap_is_counts(
  self,
  universe: [Str],
  list: [Str],
  category: [Text],
  overlap: Overlap,
) {
  require @is_of(universe, list), @has_overlap(category, overlap)

  claim overlap.category_size == measured_count(universe, category)
  claim overlap.shared.size == shared_count(universe, list, category)
  claim overlap.shared.all_distinct(gene => gene)
  claim every gene: Text {
    overlap.shared.has(gene) == (has_gene(universe, gene) and list.has(gene) and category.has(gene))
  }

  spec (keys, measured) = (@universe.keys(), once_each(universe))
  @keys_are_measured(universe, list)
  same_names_same_count(keys, measured, gene => category.has(gene))
  same_names_same_count(keys, measured, gene => list.has(gene) and category.has(gene))
  size_is_count(overlap.shared, keys, gene => list.has(gene) and category.has(gene))
}

// No cell of a table that's counted from names is negative.
pub proof fn counts_are_possible(universe: [Str], list: [Str], category: [Str]) {
  spec shared = shared_count(universe, list, category)
  spec (in_list, in_category) = (measured_count(universe, list), measured_count(universe, category))

  claim 0 <= shared <= min(in_list, in_category)
  claim in_list + in_category - shared <= once_each(universe).size
}

// The names that one table is counted from.
pub spec data Names { universe: [Str], list: [Str], category: [Str] }

pub spec fn count_alike(a: Names, b: Names) -> Bool {
  once_each(a.universe).size == once_each(b.universe).size
    and measured_count(a.universe, a.list) == measured_count(b.universe, b.list)
    and measured_count(a.universe, a.category) == measured_count(b.universe, b.category)
    and shared_count(a.universe, a.list, a.category) == shared_count(b.universe, b.list, b.category)
}

pub proof fn counts_go_by_names(a: Names, b: Names) {
  require are_same_genes(a.universe, b.universe), are_same_genes(a.list, b.list)
  require are_same_genes(a.category, b.category)

  claim count_alike(a, b)

  spec (xs, ys) = (once_each(a.universe), once_each(b.universe))
  same_names_same_size(xs, ys)
  same_names_same_count(xs, ys, gene => a.list.has(gene))
  same_names_same_count(xs, ys, gene => a.category.has(gene))
  same_names_same_count(xs, ys, gene => a.list.has(gene) and a.category.has(gene))
  same_test_same_count(ys, gene => a.list.has(gene), gene => b.list.has(gene))
  same_test_same_count(ys, gene => a.category.has(gene), gene => b.category.has(gene))

  // The shared genes go the same way as the list's and the category's.
  same_test_same_count(
    ys,
    gene => a.list.has(gene) and a.category.has(gene),
    gene => b.list.has(gene) and b.category.has(gene),
  )
}

proof fn same_test_same_count<Name: Exact>(
  xs: [Name],
  test: fn(Name) -> Bool,
  other: fn(Name) -> Bool,
) {
  require every x in xs { test(x) == other(x) }

  claim xs.count(x => test(x)) == xs.count(x => other(x))
}
