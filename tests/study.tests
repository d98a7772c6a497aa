// Whole studies, run as a user of the package would.
import fisher { Alternative, Category, Probability, Study, StudyRow, Table }
import random

// The names from g{first} to g{last}.
fn span(first: Int, last: Int) -> List<Text> {
  List.filled_by(last - first + 1, i => "g{first + i}")
}

fn names(text: Str) -> List<Text> { text.words().map(word => Text(word)) }

fn category(name: Str, genes: [Text]) -> Category { Category { name, genes } }

fn small_categories() -> List<Category> {
  [
    category("even", names("g1 g6 g7 g8")),
    category("poor", span(6, 15)),
    category("rich", names("g1 g2 g3 g4 g4 x9")),
    category("alien", names("x1 x9")),
  ]
}

fn small_study(
  list: Str = "g3 g1 x9 g2 g3 g4 G1 g5 x9",
  extra: [Category] = [],
  alternative: Alternative = :two_sided,
  smallest: Size = 0,
  largest: Size? = none,
) -> Study {
  universe = span(1, 20) + ["g7"]
  categories = small_categories() + extra
  cutoff = Probability.parse("0.04")
  fisher.study(universe, names(list), categories, cutoff, alternative, smallest, largest)
}

// All of a row's numbers, and its verdicts.
fn numbers(row: StudyRow) -> Text {
  Table { a, b, c, d } = row.table
  test = "{row.p_value.fraction()} {row.adjusted.fraction()} {row.passes}"
  "{row.rank} {row.name} {a} {b} / {c} {d} {test} {row.fold.fraction()} {row.direction}"
}

fn untested(study: Study) -> List<Text> { study.untested.map(each => "{each.name} {each.size}") }

test "a study counts each measured gene once, and tests every category that isn't empty" {
  study = small_study()
  expect study.dropped == ["x9", "G1"] and untested(study) == ["alien 0"]
  expect study.rows.map(numbers) == [
    "1 rich 4 1 / 0 15 1/969 1/323 true 4/1 enriched",
    "2 poor 0 5 / 10 5 21/646 63/1292 false 0/1 depleted",
    "3 even 1 4 / 3 12 1/1 1/1 false 1/1 neither",
  ]
  expect study.rows.map(row => row.shared.join(" ")) == ["g3 g1 g2 g4", "", "g1"]
}

test "a study can test for enrichment alone" {
  expect small_study(alternative: :greater).rows.map(numbers) == [
    "1 rich 4 1 / 0 15 1/969 1/323 true 4/1 enriched",
    "2 even 1 4 / 3 12 232/323 1/1 false 1/1 neither",
    "3 poor 0 5 / 10 5 1/1 1/1 false 0/1 depleted",
  ]
}

test "the limits include their ends, and an untested category isn't corrected for" {
  study = small_study(smallest: 4, largest: 4)
  expect study.rows.map(row => "{row.name} {row.adjusted.fraction()}") == ["rich 2/969", "even 1/1"]
  expect untested(study) == ["poor 10", "alien 0"]
}

test "by default a study is two-sided, and has a smallest size of 0 and no largest" {
  list = names("g3 g1 x9 g2 g3 g4 G1 g5 x9")
  study = fisher.study(span(1, 20), list, small_categories(), Probability.parse("0.04"))
  expect study.rows.map(numbers) == small_study(smallest: 0).rows.map(numbers)
  expect untested(study) == ["alien 0"]
}

test "a study that tests nothing has no rows" {
  study = if each(true, false) { small_study(smallest: 11) } else { small_study(largest: 0) }
  expect study.rows.is_empty() and study.dropped == ["x9", "G1"]
  expect untested(study) == ["even 4", "poor 10", "rich 4", "alien 0"]
  expect fisher.study(["g1"], ["g1"], [], Probability.one()).rows.is_empty()
}

test "a study of 20,000 genes has exact tiny p-values, and ties in the order given" {
  categories = [
    category("near", span(296, 445)),
    category("far", span(96, 305)),
    category("also", span(1, 5) + span(1001, 1145)),
  ]
  cutoff = Probability.parse("0.05")
  rows = fisher.study(span(1, 20_000), span(1, 300), categories, cutoff, :greater).rows
  expect rows.map(row => "{row.rank} {row.name} {row.passes} {row.fold.fraction()}")
    == ["1 far true 4100/63", "2 near false 20/9", "2 also false 20/9"]
  expect rows.map(row => "{row.p_value.scientific(3)} {row.adjusted.scientific(3)}")
    == ["5.21e-406 1.56e-405", "7.58e-2 7.58e-2", "7.58e-2 7.58e-2"]
  expect rows[0].fold.scientific(3) == "6.51e1" and rows[0].fold.decimal(2) == "65.08"
}

test "a fold's ties round to even" {
  categories = [category("low", names("g1 g9")), category("high", span(1, 7) + span(9, 11))]
  rows = fisher.study(span(1, 20), span(1, 8), categories, Probability.one()).rows
  expect rows.map(row => "{row.fold.fraction()} {row.fold.decimal(1)} {row.fold.decimal(0)}")
    == ["7/4 1.8 2", "5/4 1.2 1"]
}

test "two categories can't have the same name, even if neither would be tested" {
  expect small_study(extra: [category("alien", [])]) fails :repeated_category("alien")
  expect small_study(extra: [category("Alien", [])]).untested.size == 2
  expect "{fisher.StudyError.repeated_category("alien")}" == "two categories are named \"alien\""
}

test "the smallest size can't be over the largest" {
  expect small_study(smallest: 5, largest: 4) fails :smallest_over_largest
}

test "some gene of the list has to be in the universe" {
  expect small_study(list: each("G1 x9", "")) fails :no_gene_in_universe
  expect fisher.study([], ["g1"], [], Probability.one()) fails :no_gene_in_universe
}

fn left_out(study: Study) -> List<Text> { study.left_out.map(each => "{each.name} {each.overlap}") }

fn up_and_down(smallest_overlap: Size, alternative: Alternative = :two_sided) -> Study {
  categories = [category("up", span(1, 6)), category("down", span(11, 16))]
  cutoff = Probability.parse("0.05")
  fisher.study(
    span(1, 20),
    span(1, 10),
    categories,
    cutoff,
    alternative,
    smallest_overlap: smallest_overlap,
  )
}

test "nothing is left out by default, or with a smallest overlap of 0" {
  categories = [category("up", span(1, 6)), category("down", span(11, 16))]
  by_default = fisher.study(span(1, 20), span(1, 10), categories, Probability.parse("0.05"))
  study = if each(true, false) { by_default } else { up_and_down(0) }
  expect study.rows.map(numbers) == [
    "1 up 6 4 / 0 10 7/646 7/646 true 2/1 enriched",
    "1 down 0 10 / 6 4 7/646 7/646 true 0/1 depleted",
  ]
  expect study.left_out.is_empty() and study.untested.is_empty()
}

test "a category that shares too few genes is left out, and one with just enough stays" {
  study = up_and_down(each(1, 6))
  expect study.rows.map(numbers) == ["1 up 6 4 / 0 10 7/646 7/646 true 2/1 enriched"]
  expect left_out(study) == ["down 0"] and study.untested.is_empty()
}

test "a smallest overlap may leave no rows" {
  study = up_and_down(each(7, 1_000, 1 << 56), each(Alternative.all))
  expect study.rows.is_empty() and left_out(study) == ["up 6", "down 0"]
}

fn usual_study(
  categories: [Category],
  universe: [Text] = span(1, 20),
  list: [Text] = span(1, 10),
  smallest: Size = 0,
) -> Study {
  fisher.study(universe, list, categories, Probability.parse("0.05"), smallest: smallest)
}

fn usual_text(ending: Str) -> Text {
  "up\tabout\t{span(1, 6).join("\t")}{ending}down\tabout\t{span(11, 16).join("\t")}{ending}"
}

fn expect_usual_result(study: Study, dropped: [Text] = []) {
  expect study.rows.map(numbers) == [
    "1 up 6 4 / 0 10 7/646 7/646 true 2/1 enriched",
    "1 down 0 10 / 6 4 7/646 7/646 true 0/1 depleted",
  ]
  expect study.dropped == dropped and study.untested.is_empty() and study.left_out.is_empty()
}

test "a study's result is the same however its gene sets' lines end" {
  ending = each("\n", "\r", "\r\n", "\r\r\n", " \n", "  \r")
  expect_usual_result(usual_study(fisher.parse_gmt(usual_text(ending))))
}

test "a name that's given to a study directly isn't trimmed" {
  study = usual_study(fisher.parse_gmt(usual_text("\n")), list: span(1, 10) + ["g11 "])
  expect_usual_result(study, dropped: ["g11 "])
}

// The same genes with the wrong kind of identifier.
fn upper(genes: [Text]) -> List<Text> { genes.map(gene => gene.upper_ascii()) }

fn usual_categories(more: [Text] = []) -> List<Category> {
  [category("up", span(1, 6) + more), category("down", span(11, 16) + more)]
}

fn empty_names(count: Size) -> List<Text> { List.filled(count, "") }

test "an empty name is ignored in the universe, the list and the categories" {
  universe = span(1, 20) + empty_names(each(0, 1))
  list = span(1, 10) + empty_names(each(0, 1))
  expect_usual_result(usual_study(usual_categories(empty_names(each(0, 1))), universe, list))
}

test "an empty name doesn't excuse a list with no gene in the universe" {
  expect usual_study(
    usual_categories(),
    span(1, 20) + [""],
    upper(span(1, 10)) + [""],
  ) fails :no_gene_in_universe
}

fn upper_categories(more: [Text] = []) -> List<Category> {
  usual_categories(more).map(each => category(each.name, upper(each.genes)))
}

test "a study is refused if no gene that its categories name is in the universe" {
  expect usual_study(upper_categories(), smallest: each(0, 7)) fails :no_category_gene_in_universe
  expect usual_study(
    upper_categories() + [category("none", [])]
  ) fails :no_category_gene_in_universe
  expect usual_study(upper_categories([""]), span(1, 20) + [""]) fails :no_category_gene_in_universe
  expect "{fisher.StudyError.no_category_gene_in_universe}"
    == "no gene of any category is in the universe, so they may use different kinds of identifier"
}

test "every other reason to refuse a study comes before that" {
  (categories, cutoff) = (upper_categories(), Probability.one())
  expect usual_study(categories, list: upper(span(1, 10))) fails :no_gene_in_universe
  expect usual_study(categories + categories) fails :repeated_category("up")
  expect fisher.study(
    span(1, 20),
    span(1, 10),
    categories,
    cutoff,
    :two_sided,
    5,
    4,
  ) fails :smallest_over_largest
}

test "one category with the wrong kind of identifier is only untested" {
  study = usual_study([category("up", span(1, 6)), category("down", upper(span(11, 16)))])
  expect study.rows.map(numbers) == ["1 up 6 4 / 0 10 7/646 7/646 true 2/1 enriched"]
  expect untested(study) == ["down 0"]
}

test "a study isn't refused for categories that are too small, or that name no gene" {
  expect usual_study(usual_categories(), smallest: 7).rows.is_empty()
  expect usual_study([]).rows.is_empty()
  study = usual_study([category("none", []), category("blank", [""])])
  expect study.rows.is_empty() and untested(study) == ["none 0", "blank 0"]
}

fn few_shared(
  smallest_overlap: Size,
  smallest: Size = 0,
  largest: Size? = none,
  list: Str = "g1 g2 g3 g4 g5 g6 g7 g8 g9 g10 g1 x9",
) -> Study {
  categories = [
    category("one", names("g1 g1 g11 x9")),
    category("two", names("g2 g1 g11 g12")),
    category("none", names("g11")),
    category("three", names("g1 g2 g3 g11 g12 g13")),
    category("alien", names("x9")),
  ]
  (universe, cutoff) = (span(1, 20), Probability.parse("0.05"))
  fisher.study(
    universe,
    names(list),
    categories,
    cutoff,
    :two_sided,
    smallest,
    largest,
    smallest_overlap,
  )
}

test "the smallest overlap counts each measured gene once" {
  study = few_shared(2)
  expect study.rows.map(numbers)
    == ["1 two 2 8 / 2 8 1/1 1/1 false 1/1 neither", "1 three 3 7 / 3 7 1/1 1/1 false 1/1 neither"]
  expect study.rows.map(row => row.shared.join(" ")) == ["g1 g2", "g1 g2 g3"]
  expect left_out(study) == ["one 1", "none 0"]
  expect untested(study) == ["alien 0"] and study.dropped == ["x9"]
}

test "a category outside the size limits is only untested, whatever it shares" {
  study = few_shared(2, smallest: 2, largest: 4)
  expect study.rows.map(row => row.name) == ["two"] and left_out(study) == ["one 1"]
  expect untested(study) == ["none 1", "three 6", "alien 0"]
}

test "the smallest overlap may be over the largest size" {
  study = few_shared(5, largest: 4)
  expect study.rows.is_empty() and left_out(study) == ["one 1", "two 2", "none 0"]
  expect untested(study) == ["three 6", "alien 0"]
}

test "a smallest overlap doesn't excuse a list with no gene in the universe" {
  expect few_shared(2, list: "x9") fails :no_gene_in_universe
}

test "a category that's left out still counts in the correction" {
  // Corrected as the only test, "up" would pass with 7/646.
  categories = [category("up", span(1, 6))] + List.filled_by(4, i => category("c{i}", ["g11"]))
  cutoff = Probability.parse("0.05")
  study = fisher.study(span(1, 20), span(1, 10), categories, cutoff, smallest_overlap: 1)
  expect study.rows.map(numbers) == ["1 up 6 4 / 0 10 7/646 35/646 false 2/1 enriched"]
}

test "a row keeps its rank and its adjusted p-value when a better one is left out" {
  categories = [category("up", span(1, 5)), category("down", span(11, 18))]
  cutoff = Probability.parse("0.05")
  study = fisher.study(span(1, 20), span(1, 10), categories, cutoff, smallest_overlap: 1)
  expect study.rows.map(numbers) == ["2 up 5 5 / 0 10 21/646 21/646 true 2/1 enriched"]
  expect left_out(study) == ["down 0"]
}

// With so few genes, there are often repeats, overlaps, ties and genes that weren't measured.
type Gene = Int where 0 <= it <= 11
type Limit = Int where 0 <= it <= 6

// g0 is always measured and in the list, so that the list isn't refused.
fn with_g0(genes: [Gene]) -> List<Text> { named(genes) + ["g0"] }

fn named(genes: [Gene]) -> List<Text> { genes.map(gene => "g{gene}") }

fn numbered(sets: [List<Gene>]) -> List<Category> {
  List.filled_by(sets.size, i => category("c{i}", named(sets[i])))
}

fn once_each(genes: [Text]) -> List<Text> {
  var found = List<Text>()
  for gene in genes { found.push_unique(gene) }
  found
}

// Whether the categories name some genes, and none that was measured.
fn are_unmeasured(categories: [Category], universe: [Text]) -> Bool {
  genes = categories.flat_map(each => each.genes)
  not genes.is_empty() and not genes.any(gene => universe.has(gene))
}

test "a study agrees with one that puts each gene in its cell by hand" (
  measured: List<Gene>,
  listed: List<Gene>,
  sets: List<List<Gene>>,
  alternative: Alternative,
  smallest: Limit,
  width: Limit?,
  smallest_overlap: Limit,
) {
  (universe, list, categories) = (with_g0(measured), with_g0(listed), numbered(sets))
  largest = width.map(more => Size(smallest + more))
  cutoff = Probability.parse("0.6")
  least = each(0, smallest_overlap)
  if are_unmeasured(categories, universe) {
    expect fisher.study(
      universe, list, categories, cutoff, alternative, smallest, largest, least,
    ) fails :no_category_gene_in_universe
    return
  }

  study = fisher.study(universe, list, categories, cutoff, alternative, smallest, largest, least)
  expect study.dropped == once_each(list).filter(gene => not universe.has(gene))

  var indexes = List<Size>(), tables = List<Table>(), not_tested = List<Text>()
  var too_few = List<Text>()
  for index, each in categories {
    cells = once_each(universe).map(gene => (list.has(gene), each.genes.has(gene)))
    [a, b, c, d] = [(true, true), (true, false), (false, true), (false, false)].map(
      cell => cells.count(other => other == cell)
    ) else panic("there are four cells")
    if a + c == 0 or a + c < smallest or largest is some(most) and a + c > most {
      not_tested.push("{each.name} {a + c}")
    } else {
      indexes.push(index)
      tables.push(Table { a, b, c, d })
      if a < least { too_few.push("{each.name} {a}") }
    }
  }

  expect untested(study) == not_tested and left_out(study) == too_few
  expect study.rows.size == tables.size - too_few.size
  ranked = fisher.rank(tables.map(table => table.p_value(alternative)), cutoff)
  for at, test in ranked.filter(test => tables[test.index].a >= least) {
    (row, index) = (study.rows[at], indexes[test.index])
    expect (row.index, row.name, row.table) == (index, "c{index}", tables[test.index])
    expect row.shared
      == once_each(list).filter(gene => universe.has(gene) and categories[index].genes.has(gene))
    expect row.p_value.compare(test.p_value) == 0 and row.adjusted.compare(test.adjusted) == 0
    expect (row.rank, row.passes) == (test.rank, test.passes)

    Table { a, b, c, d } = row.table
    (top, bottom) = (a * (a + b + c + d), (a + b) * (a + c))
    expect row.fold.fraction() == "{top / top.gcd(bottom)}/{bottom / top.gcd(bottom)}"
    expect (row.direction is :enriched, row.direction is :depleted)
      == (a * d > b * c, a * d < b * c)
  }
}

test "every category is in the result once, and leaving some out changes no other row" (
  measured: List<Gene>,
  listed: List<Gene>,
  sets: List<List<Gene>>,
  alternative: Alternative,
  least: Limit,
) {
  (universe, list, categories) = (with_g0(measured), with_g0(listed), numbered(sets))
  cutoff = Probability.parse("0.6")
  if are_unmeasured(categories, universe) {
    expect fisher.study(
      universe,
      list,
      categories,
      cutoff,
      alternative,
      0,
      5,
      least,
    ) fails :no_category_gene_in_universe
    return
  }

  whole = fisher.study(universe, list, categories, cutoff, alternative, 0, 5)
  study = fisher.study(universe, list, categories, cutoff, alternative, 0, 5, least)
  expect study.rows.map(numbers) == whole.rows.filter(row => row.shared.size >= least).map(numbers)

  found = study.rows.map(row => row.name)
    + study.left_out.map(each => each.name)
    + study.untested.map(each => each.name)
  expect found.sorted() == categories.map(each => each.name).sorted()
}

// The same genes in another order, with some of them repeated.
fn jumbled(genes: [Text], seed: u64) -> List<Text> {
  var rng = random.new(seed), more = copy genes
  more.extend(genes[..rng.below(genes.size + 1)])
  rng.shuffle(edit more)
  more
}

test "repeating or reordering genes changes no number" (
  measured: List<Gene>,
  listed: List<Gene>,
  sets: List<List<Gene>>,
  seed: u64,
  smallest_overlap: Limit,
) {
  (universe, list, categories) = (with_g0(measured), with_g0(listed), numbered(sets))
  others = categories.map(each => category(each.name, jumbled(each.genes, seed)))
  cutoff = Probability.parse("0.6")
  (same_universe, same_list) = (jumbled(universe, seed), jumbled(list, seed))
  least = each(0, smallest_overlap)
  if are_unmeasured(categories, universe) {
    expect fisher.study(
      same_universe,
      same_list,
      others,
      cutoff,
      :two_sided,
      0,
      5,
      least,
    ) fails :no_category_gene_in_universe
    return
  }

  first = fisher.study(universe, list, categories, cutoff, :two_sided, 0, 5, least)
  second = fisher.study(same_universe, same_list, others, cutoff, :two_sided, 0, 5, least)
  expect first.rows.map(numbers) == second.rows.map(numbers) and first.untested == second.untested
  expect first.left_out == second.left_out
}

// The same genes in the same order, with up to two empty names among them.
fn with_empty_names(genes: [Text], edit rng: random.Rng) -> List<Text> {
  var more = copy genes
  for _ in 0..rng.below(3) { more.insert(rng.below(more.size + 1), "") }
  more
}

// All that a study returns, or why it's refused.
fn outcome(universe: [Text], list: [Text], categories: [Category], least: Size) -> Text {
  cutoff = Probability.parse("0.6")
  study = fisher.study(universe, list, categories, cutoff, :two_sided, 0, 5, least) catch e {
    return "{e}"
  }

  rows = study.rows.map(row => "{row.index} {numbers(row)} {row.shared}")
  "{rows} {study.dropped} {untested(study)} {left_out(study)}"
}

test "empty names change nothing in a result or a refusal" (
  measured: List<Gene>,
  listed: List<Gene>,
  sets: List<List<Gene>>,
  seed: u64,
  least: Limit,
) {
  (universe, list, categories) = (named(measured), named(listed), numbered(sets))
  var rng = random.new(seed)
  same_universe = with_empty_names(universe, edit rng)
  same_list = with_empty_names(list, edit rng)
  others = categories.map(each => category(each.name, with_empty_names(each.genes, edit rng)))
  expect outcome(same_universe, same_list, others, least)
    == outcome(universe, list, categories, least)
}
