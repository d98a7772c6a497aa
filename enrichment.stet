// Runs a whole enrichment study from gene names.
part of fisher

// A named set of genes, such as a pathway.
pub data Category { name: Text, genes: List<Text> }

// What a study found.
pub data Study {
  // One for each tested category that isn't left out, smallest p-value first. Ties stay in the
  // order given.
  rows: List<StudyRow>,
  // The list's genes that aren't in the universe, each once, in the order given.
  dropped: List<Text>,
  // The categories that are empty or outside the limits, in the order given.
  untested: List<Untested>,
  // The tested categories that share too few genes with the list to have a row, in the order given.
  left_out: List<LeftOut> = [],
}

// `size` counts only the category's genes that are in the universe, each once.
pub data Untested { name: Text, size: Size }

// `overlap` counts the genes of the universe that it shares with the list, each once.
pub data LeftOut { name: Text, overlap: Size }

// One tested category. `rank`, `adjusted` and `passes` are as in a plain ranking of all the tested
// categories, including any that are left out.
pub data StudyRow {
  // Its position among all the categories that were given, from 0.
  index: Size,
  name: Text,
  // The top row is the list, and the left column is the category.
  table: Table,
  // The genes that it shares with the list, in the order in which the list first gives them.
  shared: List<Text>,
  p_value: Probability,
  rank: Size,
  adjusted: Frozen<Probability>,
  passes: Bool,
  // (overlap / list size) / (category size / universe size)
  fold: Fraction,
  direction: Direction,
}

// Whether a fold is over 1, under it or exactly 1.
pub type Direction = enriched | depleted | neither

// Why a study was refused.
pub type StudyError =
  | repeated_category(Text)
  | smallest_over_largest
  | no_gene_in_universe
  | no_category_gene_in_universe

pub StudyError is Shown {
  fn text(self) -> Text {
    match self {
      :repeated_category(name) => "two categories are named \"{name}\""
      :smallest_over_largest => "the smallest category size is over the largest"
      :no_gene_in_universe =>
        "no gene of the list is in the universe, so they may use different kinds of identifier"
      :no_category_gene_in_universe =>
        "no gene of any category is in the universe, so they may use different kinds of identifier"
    }
  }
}

// The arguments of one call of `study`.
internal data StudyInputs {
  universe: [Str],
  list: [Str],
  categories: [Category],
  cutoff: read Probability,
  alternative: Alternative,
  smallest: Size,
  largest: Size?,
  smallest_overlap: Size,
}

// Tests `list` against each category, ranks the tests and applies the false discovery cutoff.
// `universe` is the genes that were measured, and any other is dropped before anything is counted.
// Names match exactly, a repeated gene counts once, and an empty name is no gene. A category is
// tested if it then isn't empty and its size is from `smallest` to `largest`, whatever it shares
// with the list. If it shares fewer than `smallest_overlap` genes it has no row, but it still
// counts as a test.
pub fn study(
  universe: [Str],
  list: [Str],
  categories: [Category],
  cutoff: Probability,
  alternative: Alternative = :two_sided,
  smallest: Size = 0,
  largest: Size? = none,
  smallest_overlap: Size = 0,
) -> Study fails StudyError {
  spec given = StudyInputs {
    universe,
    list,
    categories,
    cutoff,
    alternative,
    smallest,
    largest,
    smallest_overlap,
  }

  claim if given.has_repeated_name() {
    fails :repeated_category(_)
  } else if given.has_crossed_limits() {
    fails :smallest_over_largest
  } else if given.list_misses_universe() {
    fails :no_gene_in_universe
  } else if miss_universe(categories, universe) {
    fails :no_category_gene_in_universe
  } else {
    succeeds
  }

  // With the refusals above, these four are the whole promise, one for each field of the result.
  // study_definition.stet has their terms, and proved.stet has laws that follow from them.
  claim if succeeds { lists_rows(result.rows, given) }
  claim if succeeds { lists_dropped(result.dropped, given) }
  claim if succeeds { lists_untested(result.untested, given) }
  claim if succeeds { lists_left_out(result.left_out, given) }

  inputs = StudyInputs {
    universe,
    list,
    categories,
    cutoff,
    alternative,
    smallest,
    largest,
    smallest_overlap,
  }

  gene_list = inputs.checked_gene_list()
  (tested, untested) = inputs.count_categories(gene_list)

  // Rows go only after the correction. Choosing the tests by their overlap would keep those that
  // tend to have small p-values, and then correct them for too few tests.
  var rows = ranked_rows(tested, alternative, cutoff)
  spec whole = rows
  prove has_row_for_each(whole, given)
  left_out = leave_out(edit rows, tested, smallest_overlap)
  proof left_out_follows_tests(left_out, tested, given)
  Study { rows, dropped: gene_list.dropped, untested, left_out }
}

// Returns the gene list within its universe, or fails with the first reason to refuse the study.
fn StudyInputs.checked_gene_list(self) -> GeneList fails StudyError {
  if repeated_name(@categories) is some(name) { fail :repeated_category(name) }
  if @largest is some(most) and @smallest > most { fail :smallest_over_largest }
  gene_list = GeneList.new(@universe, @list)
  proof gene_list.sizes_are_counts(@universe, @list)
  if gene_list.size() == 0 { fail :no_gene_in_universe }
  if @names_only_unmeasured(gene_list) { fail :no_category_gene_in_universe }
  gene_list
}

// Whether the categories name some genes, and none that was measured.
fn StudyInputs.names_only_unmeasured(self, gene_list: GeneList) -> Bool {
  proved require gene_list.is_of(@universe, @list)

  claim result == miss_universe(@categories, @universe)

  @categories.any(category => category.genes.any(genes.is_gene))
    and not @categories.any(category => category.genes.any(name => gene_list.is_measured(name)))
}

// A category that's to be tested.
data TestedCategory { index: Size, name: Text, table: Table, shared: List<Text> }
  where table.a + table.b > 0 and table.a + table.c > 0

// Counts each category's genes, and returns those that are tested and those that aren't.
fn StudyInputs.count_categories(
  self,
  gene_list: GeneList,
) -> (List<TestedCategory>, List<Untested>) {
  proved require gene_list.is_of(@universe, @list), gene_list.size() > 0

  claim are_tests_of(result.0, @categories, self), lists_untested(result.1, self)

  proof gene_list.sizes_are_counts(@universe, @list)
  var tested = List<TestedCategory>(), untested = List<Untested>()
  for index, category in @categories {
    invariant are_tests_of(tested, @categories[..index], self)

    overlap = gene_list.overlap(category.genes)
    proof gene_list.overlap_is_counts(@universe, @list, category.genes, overlap)
    proof genes.counts_are_possible(@universe, @list, category.genes)
    if is_testable(overlap.category_size, @smallest, @largest) {
      table = table_of(overlap, gene_list)
      tested.push(TestedCategory { index, name: category.name, table, shared: overlap.shared })
    } else {
      untested.push(Untested { name: category.name, size: overlap.category_size })
    }
  }

  (tested, untested)
}

// Takes away the rows that share too few genes, and returns their categories. Those come from
// `tested`, which is still in the order given.
fn leave_out(
  edit rows: List<StudyRow>,
  tested: [TestedCategory],
  smallest_overlap: Size,
) -> List<LeftOut> {
  claim identical(rows, sharing_at_least(old rows, smallest_overlap))
  claim are_left_out_of(result, tested, smallest_overlap)

  rows.retain(row => not shares_too_few(row.table, smallest_overlap))
  var left_out = List<LeftOut>()
  for entry in tested {
    if shares_too_few(entry.table, smallest_overlap) {
      left_out.push(LeftOut { name: entry.name, overlap: entry.table.a })
    }
  }

  left_out
}

fn shares_too_few(table: Table, smallest_overlap: Size) -> Bool { table.a < smallest_overlap }

// Returns the first name that an earlier category has too.
fn repeated_name(categories: [Category]) -> Text? {
  claim (result is none) == categories.all_distinct(category => category.name)
  claim if result is some(name) { categories.count(category => category.name == name) >= 2 }

  var seen = Set<Text>()
  for at, category in categories {
    invariant every name: Text {
      seen.has(name) == any each in categories[..at] { each.name == name }
    }

    if not seen.add(category.name) { return category.name }
  }

  none
}

fn is_testable(size: Size, smallest: Size, largest: Size?) -> Bool {
  size > 0 and smallest <= size and size <= (largest else size)
}

fn table_of(overlap: Overlap, list: GeneList) -> Table {
  // So the panic can't be reached.
  proved require overlap.shared.size <= min(list.size(), overlap.category_size)
  proved require list.size() + overlap.category_size - overlap.shared.size <= list.universe_size()

  Table.of_overlap(
    overlap.shared.size,
    list.size(),
    overlap.category_size,
    list.universe_size(),
  ) catch _ {
    panic("real genes gave impossible counts")
  }
}

fn ranked_rows(
  tested: [TestedCategory],
  alternative: Alternative,
  cutoff: Probability,
) -> List<StudyRow> {
  proved require are_rising(tested)

  claim result.size == tested.size and result.all_distinct(row => row.index)
  claim every row in result {
    any entry in tested { entry.is_in(row) }
  }

  claim every entry in tested {
    any row in result { row.index == entry.index }
  }

  claim every row in result {
    row.table.has_p_value(alternative, row.p_value) and row.has_effect_of_table()
  }

  claim are_ranked(result, cutoff)

  ranked = rank(p_values(tested.map(entry => entry.table), alternative), cutoff)
  var rows = List<StudyRow>()
  for test in ranked { rows.push(study_row(test, tested[test.index])) }

  proof rows_cover_tests(rows, ranked, tested)
  proof rows_keep_ranking(rows, ranked, tested, cutoff)
  rows
}

fn study_row(test: Ranked, entry: TestedCategory) -> StudyRow {
  claim is_row_of(result, test, entry)

  fold = fold_of(entry.table)
  StudyRow {
    index: entry.index,
    name: entry.name,
    table: entry.table,
    shared: entry.shared,
    p_value: test.p_value,
    rank: test.rank,
    adjusted: test.adjusted,
    passes: test.passes,
    fold,
    direction: direction_of(fold),
  }
}

fn fold_of(table: Table) -> Fraction {
  proved require table.a + table.b > 0, table.a + table.c > 0

  Table { a, b, c, d } = table
  Fraction.of_long(long(a).mul(long(a + b + c + d)), long(a + b).mul(long(a + c)))
}

fn long(n: Int) -> Nat {
  require n >= 0

  Nat.from_u64(u64(n))
}

fn direction_of(fold: Fraction) -> Direction {
  versus_one = fold.numerator.compare(fold.denominator)
  if versus_one > 0 { :enriched } else if versus_one < 0 { :depleted } else { :neither }
}
