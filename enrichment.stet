// Runs a whole enrichment study from gene names.
part of fisher

// A named set of genes, such as a pathway.
pub data Category { name: Text, genes: List<Text> }

// What a study found.
pub data Study {
  // One for each tested category, smallest p-value first. Ties stay in the order given.
  rows: List<StudyRow>,
  // The list's genes that aren't in the universe, each once, in the order given.
  dropped: List<Text>,
  // The categories that are empty or outside the limits, in the order given.
  untested: List<Untested>,
}

// `size` counts only the category's genes that are in the universe, each once.
pub data Untested { name: Text, size: Size }

// One tested category. `rank`, `adjusted` and `passes` are as in a plain ranking.
pub data StudyRow {
  // Its position among all the categories that were given, from 0.
  index: Size,
  name: Text,
  // The top row is the list, and the left column is the category.
  table: Table,
  // The genes that it shares with the list, in the order in which the list first gives them.
  shared: List<Text>,
  p_value: Probability,
  rank: Size,
  adjusted: Frozen<Probability>,
  passes: Bool,
  // (overlap / list size) / (category size / universe size)
  fold: Fraction,
  direction: Direction,
}

// Whether a fold is over 1, under it or exactly 1.
pub type Direction = enriched | depleted | neither

// Why a study was refused.
pub type StudyError = repeated_category(Text) | smallest_over_largest | no_gene_in_universe

pub StudyError is Shown {
  fn text(self) -> Text {
    match self {
      :repeated_category(name) => "two categories are named \"{name}\""
      :smallest_over_largest => "the smallest category size is over the largest"
      :no_gene_in_universe =>
        "no gene of the list is in the universe, so they may use different kinds of identifier"
    }
  }
}

// Tests `list` against each category, ranks the tests and applies the false discovery cutoff.
// `universe` is the genes that were measured, and any other is dropped before anything is counted.
// Names match exactly, and a repeated gene counts once. A category is tested if it then isn't empty
// and its size is from `smallest` to `largest`, whatever it shares with the list.
pub fn study(
  universe: [Str],
  list: [Str],
  categories: [Category],
  cutoff: Probability,
  alternative: Alternative = :two_sided,
  smallest: Size = 0,
  largest: Size? = none,
) -> Study fails StudyError {
  if repeated_name(categories) is some(name) { fail :repeated_category(name) }
  if largest is some(most) and smallest > most { fail :smallest_over_largest }
  genes = GeneList.new(universe, list)
  if genes.size() == 0 { fail :no_gene_in_universe }

  var tested = List<Counted>(), untested = List<Untested>()
  for index, category in categories {
    overlap = genes.overlap(category.genes)
    if is_testable(overlap.category_size, smallest, largest) {
      table = table_of(overlap, genes)
      tested.push(Counted { index, name: category.name, table, shared: overlap.shared })
    } else {
      untested.push(Untested { name: category.name, size: overlap.category_size })
    }
  }

  ranked = rank(p_values(tested.map(counted => counted.table), alternative), cutoff)
  rows = ranked.map(test => study_row(test, tested[test.index]))
  Study { rows, dropped: genes.dropped, untested }
}

// A category that's to be tested.
data Counted { index: Size, name: Text, table: Table, shared: List<Text> }
  where table.a + table.b > 0 and table.a + table.c > 0

// Returns the first name that an earlier category has too.
fn repeated_name(categories: [Category]) -> Text? {
  var seen = Set<Text>()
  for category in categories {
    if not seen.add(category.name) { return category.name }
  }

  none
}

fn is_testable(size: Size, smallest: Size, largest: Size?) -> Bool {
  size > 0 and smallest <= size and size <= (largest else size)
}

fn table_of(overlap: Overlap, genes: GeneList) -> Table {
  Table.of_overlap(
    overlap.shared.size,
    genes.size(),
    overlap.category_size,
    genes.universe_size(),
  ) catch _ {
    panic("real genes gave impossible counts")
  }
}

fn study_row(test: Ranked, counted: Counted) -> StudyRow {
  fold = fold_of(counted.table)
  StudyRow {
    index: counted.index,
    name: counted.name,
    table: counted.table,
    shared: counted.shared,
    p_value: test.p_value,
    rank: test.rank,
    adjusted: test.adjusted,
    passes: test.passes,
    fold,
    direction: direction_of(fold),
  }
}

fn fold_of(table: Table) -> Fraction {
  proved require table.a + table.b > 0, table.a + table.c > 0

  Table { a, b, c, d } = table
  Fraction.of_long(long(a).mul(long(a + b + c + d)), long(a + b).mul(long(a + c)))
}

fn long(n: Int) -> Nat {
  require n >= 0

  Nat.from_u64(u64(n))
}

fn direction_of(fold: Fraction) -> Direction {
  versus_one = fold.numerator.compare(fold.denominator)
  if versus_one > 0 { :enriched } else if versus_one < 0 { :depleted } else { :neither }
}
