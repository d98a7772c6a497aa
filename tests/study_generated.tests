// Generated studies, compared with counting by hand and with each other.
import fisher { Alternative, Category, Probability, Study, Table }
import random
import ./study_setup { Setup, category, left_out, numbers, untested }

// With so few genes, there are often repeats, overlaps, ties and genes that weren't measured.
type Gene = Int where 0 <= it <= 11
type Limit = Int where 0 <= it <= 6

fn named(genes: [Gene]) -> List<Text> { genes.map(gene => "g{gene}") }

// A study of these genes, with a cutoff that some rows pass and a size that some categories exceed.
fn setup_of(measured: [Gene], listed: [Gene], sets: [List<Gene>]) -> Setup {
  Setup {
    universe: named(measured),
    list: named(listed),
    categories: List.filled_by(sets.size, i => category("c{i}", named(sets[i]))),
    cutoff: "0.6",
    largest: 5,
  }
}

// The same study with g0 measured and in the list, so that the list isn't refused.
fn with_g0(setup: Setup) -> Setup {
  Setup { ..setup, universe: setup.universe + ["g0"], list: setup.list + ["g0"] }
}

// The same study with a change made to the genes of the universe, the list and each category.
fn with_genes(setup: Setup, change: fn([Text]) -> List<Text>) -> Setup {
  Setup {
    ..setup,
    universe: change(setup.universe),
    list: change(setup.list),
    categories: setup.categories.map(each => category(each.name, change(each.genes))),
  }
}

// Returns the study's result. If its categories name some genes and none that was measured, this
// expects it to be refused for that, and returns none.
fn result_of(setup: Setup) -> Study? {
  genes = setup.categories.flat_map(each => each.genes)
  if genes.is_empty() or genes.any(gene => setup.universe.has(gene)) { return setup.run() }
  expect setup.run() fails :no_category_gene_in_universe
  none
}

fn once_each(genes: [Text]) -> List<Text> {
  var found = List<Text>()
  for gene in genes { found.push_unique(gene) }
  found
}

test "a study agrees with one that puts each gene in its cell by hand" (
  measured: List<Gene>,
  listed: List<Gene>,
  sets: List<List<Gene>>,
  alternative: Alternative,
  smallest: Limit,
  width: Limit?,
  smallest_overlap: Limit,
) {
  largest = width.map(more => Size(smallest + more))
  least = each(0, smallest_overlap)
  setup = Setup {
    ..with_g0(setup_of(measured, listed, sets)),
    alternative,
    smallest,
    largest,
    smallest_overlap: least,
  }

  study = result_of(setup) else return
  Setup { universe, list, categories, cutoff, .. } = setup
  expect study.dropped == once_each(list).filter(gene => not universe.has(gene))

  var indexes = List<Size>(), tables = List<Table>(), not_tested = List<Text>()
  var too_few = List<Text>()
  for index, each in categories {
    cells = once_each(universe).map(gene => (list.has(gene), each.genes.has(gene)))
    [a, b, c, d] = [(true, true), (true, false), (false, true), (false, false)].map(
      cell => cells.count(other => other == cell)
    ) else panic("there are four cells")
    if a + c == 0 or a + c < smallest or largest is some(most) and a + c > most {
      not_tested.push("{each.name} {a + c}")
    } else {
      indexes.push(index)
      tables.push(Table { a, b, c, d })
      if a < least { too_few.push("{each.name} {a}") }
    }
  }

  expect untested(study) == not_tested and left_out(study) == too_few
  expect study.rows.size == tables.size - too_few.size
  ranked = fisher.rank(tables.map(table => table.p_value(alternative)), Probability.parse(cutoff))
  for at, test in ranked.filter(test => tables[test.index].a >= least) {
    (row, index) = (study.rows[at], indexes[test.index])
    expect (row.index, row.name, row.table) == (index, "c{index}", tables[test.index])
    expect row.shared
      == once_each(list).filter(gene => universe.has(gene) and categories[index].genes.has(gene))
    expect row.p_value.compare(test.p_value) == 0 and row.adjusted.compare(test.adjusted) == 0
    expect (row.rank, row.passes) == (test.rank, test.passes)

    Table { a, b, c, d } = row.table
    (top, bottom) = (a * (a + b + c + d), (a + b) * (a + c))
    expect row.fold.fraction() == "{top / top.gcd(bottom)}/{bottom / top.gcd(bottom)}"
    expect (row.direction is :enriched, row.direction is :depleted)
      == (a * d > b * c, a * d < b * c)
  }
}

test "every category is in the result once, and leaving some out changes no other row" (
  measured: List<Gene>,
  listed: List<Gene>,
  sets: List<List<Gene>>,
  alternative: Alternative,
  least: Limit,
) {
  setup = Setup { ..with_g0(setup_of(measured, listed, sets)), alternative }
  study = result_of(Setup { ..setup, smallest_overlap: least }) else return
  whole = setup.run()
  expect study.rows.map(numbers) == whole.rows.filter(row => row.shared.size >= least).map(numbers)

  found = study.rows.map(row => row.name)
    + study.left_out.map(each => each.name)
    + study.untested.map(each => each.name)
  expect found.sorted() == setup.categories.map(each => each.name).sorted()
}

// The same genes in another order, with some of them repeated.
fn jumbled(genes: [Text], seed: u64) -> List<Text> {
  var rng = random.new(seed), more = copy genes
  more.extend(genes[..rng.below(genes.size + 1)])
  rng.shuffle(edit more)
  more
}

// All that a study says of its categories, apart from which genes they share.
fn all_numbers(study: Study) -> Text {
  "{study.rows.map(numbers)} {untested(study)} {left_out(study)}"
}

test "repeating or reordering genes changes no number" (
  measured: List<Gene>,
  listed: List<Gene>,
  sets: List<List<Gene>>,
  seed: u64,
  least: Limit,
) {
  setup = Setup { ..with_g0(setup_of(measured, listed, sets)), smallest_overlap: each(0, least) }
  same = with_genes(setup, genes => jumbled(genes, seed))
  expect result_of(same).map(all_numbers) == result_of(setup).map(all_numbers)
}

// The same genes in the same order, with up to two empty names among them.
fn with_empty_names(genes: [Text], edit rng: random.Rng) -> List<Text> {
  var more = copy genes
  for _ in 0..rng.below(3) { more.insert(rng.below(more.size + 1), "") }
  more
}

// All that a study returns, or why it's refused.
fn outcome(setup: Setup) -> Text {
  study = setup.run() catch e { return "{e}" }
  "{all_numbers(study)} {study.rows.map(row => (row.index, row.shared))} {study.dropped}"
}

test "empty names change nothing in a result or a refusal" (
  measured: List<Gene>,
  listed: List<Gene>,
  sets: List<List<Gene>>,
  seed: u64,
  smallest_overlap: Limit,
) {
  setup = Setup { ..setup_of(measured, listed, sets), smallest_overlap }
  var rng = random.new(seed)
  same = with_genes(setup, genes => with_empty_names(genes, edit rng))
  expect outcome(same) == outcome(setup)
}
