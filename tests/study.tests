// Whole studies whose answers are known, run as a user of the package would.
import fisher { Alternative, Category, Probability, Study }
import ./study_setup { Setup, category, left_out, numbers, span, untested }

const up_row = "1 up 6 4 / 0 10 7/646 7/646 true 2/1 enriched"
const down_row = "1 down 0 10 / 6 4 7/646 7/646 true 0/1 depleted"

fn expect_usual_result(study: Study, dropped: [Text] = []) {
  expect study.rows.map(numbers) == [up_row, down_row]
  expect study.dropped == dropped and study.untested.is_empty() and study.left_out.is_empty()
}

fn names(text: Str) -> List<Text> { text.words().map(word => Text(word)) }

// The same genes with the wrong kind of identifier.
fn upper(genes: [Text]) -> List<Text> { genes.map(gene => gene.upper_ascii()) }

// The usual categories, with the same change made to the genes of each.
fn usual_categories_with(change: fn([Text]) -> List<Text>) -> List<Category> {
  Setup {}.categories.map(each => category(each.name, change(each.genes)))
}

// Rows and their numbers

// A study with repeated and unmeasured genes everywhere, and a row of each direction.
fn untidy() -> Setup {
  Setup {
    universe: span(1, 20) + ["g7"],
    list: names("g3 g1 x9 g2 g3 g4 G1 g5 x9"),
    categories: [
      category("even", names("g1 g6 g7 g8")),
      category("poor", span(6, 15)),
      category("rich", names("g1 g2 g3 g4 g4 x9")),
      category("alien", names("x1 x9")),
    ],
    cutoff: "0.04",
  }
}

test "a study counts each measured gene once, and tests every category that isn't empty" {
  study = untidy().run()
  expect study.dropped == ["x9", "G1"] and untested(study) == ["alien 0"]
  expect study.rows.map(numbers) == [
    "1 rich 4 1 / 0 15 1/969 1/323 true 4/1 enriched",
    "2 poor 0 5 / 10 5 21/646 63/1292 false 0/1 depleted",
    "3 even 1 4 / 3 12 1/1 1/1 false 1/1 neither",
  ]
  expect study.rows.map(row => row.shared.join(" ")) == ["g3 g1 g2 g4", "", "g1"]
}

test "by default a study is two-sided, and has a smallest size of 0 and no largest" {
  Setup { list, categories, cutoff, .. } = untidy()
  study = fisher.study(span(1, 20), list, categories, Probability.parse(cutoff))
  expect study.rows.map(numbers) == untidy().run().rows.map(numbers)
  expect untested(study) == ["alien 0"]
}

test "a study can test for enrichment alone" {
  expect Setup { ..untidy(), alternative: :greater }.run().rows.map(numbers) == [
    "1 rich 4 1 / 0 15 1/969 1/323 true 4/1 enriched",
    "2 even 1 4 / 3 12 232/323 1/1 false 1/1 neither",
    "3 poor 0 5 / 10 5 1/1 1/1 false 0/1 depleted",
  ]
}

test "a study can test for depletion alone, and a row's direction still follows its fold" {
  rows = Setup { alternative: :less }.run().rows
  expect rows.map(numbers) == [
    "1 down 0 10 / 6 4 7/1292 7/646 true 0/1 depleted",
    "2 up 6 4 / 0 10 1/1 1/1 false 2/1 enriched",
  ]
  expect rows.map(row => row.index) == [1, 0]
}

test "a list of the whole universe passes only a cutoff of 1" {
  (cutoff, passes) = each(("0.05", false), ("1", true))
  expect Setup { list: span(1, 20), cutoff }.run().rows.map(numbers) == [
    "1 up 6 14 / 0 0 1/1 1/1 {passes} 1/1 neither",
    "1 down 6 14 / 0 0 1/1 1/1 {passes} 1/1 neither",
  ]
}

test "a study of 20,000 genes has exact tiny p-values, and ties in the order given" {
  rows = Setup {
    universe: span(1, 20_000),
    list: span(1, 300),
    categories: [
      category("near", span(296, 445)),
      category("far", span(96, 305)),
      category("also", span(1, 5) + span(1001, 1145)),
    ],
    alternative: :greater,
  }.run().rows

  expect rows.map(row => "{row.rank} {row.name} {row.passes} {row.fold.fraction()}")
    == ["1 far true 4100/63", "2 near false 20/9", "2 also false 20/9"]
  expect rows.map(row => "{row.p_value.scientific(3)} {row.adjusted.scientific(3)}")
    == ["5.21e-406 1.56e-405", "7.58e-2 7.58e-2", "7.58e-2 7.58e-2"]
  expect rows[0].fold.scientific(3) == "6.51e1" and rows[0].fold.decimal(2) == "65.08"
}

test "a fold's ties round to even" {
  categories = [category("low", names("g1 g9")), category("high", span(1, 7) + span(9, 11))]
  rows = Setup { list: span(1, 8), categories, cutoff: "1" }.run().rows
  expect rows.map(row => "{row.fold.fraction()} {row.fold.decimal(1)} {row.fold.decimal(0)}")
    == ["7/4 1.8 2", "5/4 1.2 1"]
}

// Which categories are tested

test "the limits include their ends, and an untested category isn't corrected for" {
  study = Setup { ..untidy(), smallest: 4, largest: 4 }.run()
  expect study.rows.map(row => "{row.name} {row.adjusted.fraction()}") == ["rich 2/969", "even 1/1"]
  expect untested(study) == ["poor 10", "alien 0"]
}

test "a study that tests nothing has no rows" {
  study = each(Setup { ..untidy(), smallest: 11 }, Setup { ..untidy(), largest: 0 }).run()
  expect study.rows.is_empty() and study.dropped == ["x9", "G1"]
  expect untested(study) == ["even 4", "poor 10", "rich 4", "alien 0"]
  expect fisher.study(["g1"], ["g1"], [], Probability.one()).rows.is_empty()
}

test "one category with the wrong kind of identifier is only untested" {
  categories = [category("up", span(1, 6)), category("down", upper(span(11, 16)))]
  study = Setup { categories }.run()
  expect study.rows.map(numbers) == [up_row] and untested(study) == ["down 0"]
}

// The smallest overlap

test "nothing is left out by default, or with a smallest overlap of 0" {
  Setup { universe, list, categories, cutoff, .. } = Setup {}
  expect_usual_result(fisher.study(universe, list, categories, Probability.parse(cutoff)))
  expect_usual_result(Setup { smallest_overlap: 0 }.run())
}

test "a category that shares too few genes is left out, and one with just enough stays" {
  study = Setup { smallest_overlap: each(1, 6) }.run()
  expect study.rows.map(numbers) == [up_row]
  expect left_out(study) == ["down 0"] and study.untested.is_empty()
}

test "a smallest overlap may leave no rows" {
  smallest_overlap = each(7, 1_000, 1 << 56)
  study = Setup { alternative: each(Alternative.all), smallest_overlap }.run()
  expect study.rows.is_empty() and left_out(study) == ["up 6", "down 0"]
}

// A study whose categories are named for how many genes they share with the list.
fn few_shared() -> Setup {
  Setup {
    list: span(1, 10) + ["g1", "x9"],
    categories: [
      category("one", names("g1 g1 g11 x9")),
      category("two", names("g2 g1 g11 g12")),
      category("none", names("g11")),
      category("three", names("g1 g2 g3 g11 g12 g13")),
      category("alien", names("x9")),
    ],
  }
}

test "the smallest overlap counts each measured gene once" {
  study = Setup { ..few_shared(), smallest_overlap: 2 }.run()
  expect study.rows.map(numbers)
    == ["1 two 2 8 / 2 8 1/1 1/1 false 1/1 neither", "1 three 3 7 / 3 7 1/1 1/1 false 1/1 neither"]
  expect study.rows.map(row => row.shared.join(" ")) == ["g1 g2", "g1 g2 g3"]
  expect left_out(study) == ["one 1", "none 0"]
  expect untested(study) == ["alien 0"] and study.dropped == ["x9"]
}

test "a category outside the size limits is only untested, whatever it shares" {
  study = Setup { ..few_shared(), smallest: 2, largest: 4, smallest_overlap: 2 }.run()
  expect study.rows.map(row => row.name) == ["two"] and left_out(study) == ["one 1"]
  expect untested(study) == ["none 1", "three 6", "alien 0"]
}

test "the smallest overlap may be over the largest size" {
  study = Setup { ..few_shared(), largest: 4, smallest_overlap: 5 }.run()
  expect study.rows.is_empty() and left_out(study) == ["one 1", "two 2", "none 0"]
  expect untested(study) == ["three 6", "alien 0"]
}

test "a category that's left out still counts in the correction" {
  // Corrected as the only test, "up" would pass with 7/646.
  categories = [category("up", span(1, 6))] + List.filled_by(4, i => category("c{i}", ["g11"]))
  study = Setup { categories, smallest_overlap: 1 }.run()
  expect study.rows.map(numbers) == ["1 up 6 4 / 0 10 7/646 35/646 false 2/1 enriched"]
}

test "a row keeps its rank and its adjusted p-value when a better one is left out" {
  categories = [category("up", span(1, 5)), category("down", span(11, 18))]
  study = Setup { categories, smallest_overlap: 1 }.run()
  expect study.rows.map(numbers) == ["2 up 5 5 / 0 10 21/646 21/646 true 2/1 enriched"]
  expect left_out(study) == ["down 0"]
}

// Names, and gene set text

fn empty_names(count: Size) -> List<Text> { List.filled(count, "") }

test "an empty name is ignored in the universe, the list and the categories" {
  universe = span(1, 20) + empty_names(each(0, 1))
  list = span(1, 10) + empty_names(each(0, 1))
  more = empty_names(each(0, 1))
  categories = usual_categories_with(genes => genes + more)
  expect_usual_result(Setup { universe, list, categories }.run())
}

// The usual categories as gene set text.
fn usual_text(ending: Str = "\n") -> Text {
  Setup {}.categories.map(each => "{each.name}\tabout\t{each.genes.join("\t")}{ending}").join("")
}

fn from_text(text: Str) -> Setup { Setup { categories: fisher.parse_gmt(text) } }

test "a study's result is the same however its gene sets' lines end" {
  ending = each("\n", "\r", "\r\n", "\r\r\n", " \n", "  \r")
  expect_usual_result(from_text(usual_text(ending)).run())
}

test "a name that's given to a study directly isn't trimmed" {
  study = Setup { ..from_text(usual_text()), list: span(1, 10) + ["g11 "] }.run()
  expect_usual_result(study, dropped: ["g11 "])
}

test "text with no descriptions loses each category's first gene" {
  expect from_text(usual_text().replace("about\t", "")).run().rows.map(numbers) == [
    "1 up 5 5 / 0 10 21/646 21/646 true 2/1 enriched",
    "1 down 0 10 / 5 5 21/646 21/646 true 0/1 depleted",
  ]
}

test "two lines with no ending between them make one category" {
  expect from_text(usual_text().replace("\ndown", "down")).run().rows.map(numbers)
    == ["1 up 5 5 / 6 4 1/1 1/1 false 10/11 depleted"]
}

test "a # doesn't begin a comment" {
  expect from_text("#{usual_text()}").run().rows.map(numbers)
    == [up_row.replace("up", "#up"), down_row]
}

test "a byte order mark stays in the first name, and hides a repeat of it" {
  text = usual_text() + usual_text().lines()[0] + "\n"
  expect from_text(text).run() fails :repeated_category("up")
  expect from_text("\u{feff}{text}").run().rows.map(numbers)
    == [up_row.replace("up", "\u{feff}up"), down_row, up_row]
}

// Refusals

fn untidy_with(extra: Category) -> Setup {
  Setup { ..untidy(), categories: untidy().categories + [extra] }
}

test "two categories can't have the same name, even if neither would be tested" {
  expect untidy_with(category("alien", [])).run() fails :repeated_category("alien")
  expect untidy_with(category("Alien", [])).run().untested.size == 2
  expect "{fisher.StudyError.repeated_category("alien")}" == "two categories are named \"alien\""
}

test "the smallest size can't be over the largest" {
  expect Setup { ..untidy(), smallest: 5, largest: 4 }.run() fails :smallest_over_largest
}

test "some gene of the list has to be in the universe" {
  expect Setup { ..untidy(), list: names(each("G1 x9", "")) }.run() fails :no_gene_in_universe
  expect fisher.study([], ["g1"], [], Probability.one()) fails :no_gene_in_universe
}

test "an empty name doesn't excuse a list with no gene in the universe" {
  setup = Setup { universe: span(1, 20) + [""], list: upper(span(1, 10)) + [""] }
  expect setup.run() fails :no_gene_in_universe
}

test "a smallest overlap doesn't excuse a list with no gene in the universe" {
  setup = Setup { ..few_shared(), list: ["x9"], smallest_overlap: 2 }
  expect setup.run() fails :no_gene_in_universe
}

test "a study is refused if no gene that its categories name is in the universe" {
  categories = usual_categories_with(upper)
  setup = each(
    Setup { categories },
    Setup { categories, smallest: 7 },
    Setup { categories: categories + [category("none", [])] },
    Setup {
      universe: span(1, 20) + [""],
      categories: usual_categories_with(genes => upper(genes) + [""]),
    },
  )

  expect setup.run() fails :no_category_gene_in_universe
  expect "{fisher.StudyError.no_category_gene_in_universe}"
    == "no gene of any category is in the universe, so they may use different kinds of identifier"
}

test "a study isn't refused for categories that are too small, or that name no gene" {
  expect Setup { smallest: 7 }.run().rows.is_empty()
  expect Setup { categories: [] }.run().rows.is_empty()
  study = Setup { categories: [category("none", []), category("blank", [""])] }.run()
  expect study.rows.is_empty() and untested(study) == ["none 0", "blank 0"]
}

fn refusal(setup: Setup) -> Text {
  _ = setup.run() catch e { return "{e}" }
  "accepted"
}

test "a study is refused for a repeated name first, then for its limits and then for its list" {
  categories = names("A B B A").map(name => category(name, ["g1"]))
  setup = Setup { list: ["G1"], categories, smallest: 5, largest: 4 }
  expect refusal(setup) == "two categories are named \"B\""
  expect refusal(Setup { ..setup, categories: categories[..2] })
    == "the smallest category size is over the largest"
  expect refusal(Setup { list: ["G1"], categories: categories[..2] })
    == "no gene of the list is in the universe, so they may use different kinds of identifier"
}

test "categories with no gene in the universe are the last reason to refuse a study" {
  categories = usual_categories_with(upper)
  expect Setup { categories: categories + categories }.run() fails :repeated_category("up")
  expect Setup { categories, smallest: 5, largest: 4 }.run() fails :smallest_over_largest
  expect Setup { categories, list: upper(span(1, 10)) }.run() fails :no_gene_in_universe
}
