// What the tests of whole studies share.
import fisher { Alternative, Category, Probability, Study, StudyRow, Table }

// The names from g{first} to g{last}.
pub fn span(first: Int, last: Int) -> List<Text> {
  List.filled_by(last - first + 1, i => "g{first + i}")
}

pub fn category(name: Str, genes: [Text]) -> Category { Category { name, genes } }

// What a study is given. The defaults make the usual study, so a test names only what it changes.
pub data Setup {
  universe: List<Text> = span(1, 20),
  list: List<Text> = span(1, 10),
  categories: List<Category> = [category("up", span(1, 6)), category("down", span(11, 16))],
  cutoff: Text = "0.05",
  alternative: Alternative = :two_sided,
  smallest: Size = 0,
  largest: Size? = none,
  smallest_overlap: Size = 0,
}

pub fn Setup.run(self) -> Study {
  fisher.study(
    @universe,
    @list,
    @categories,
    Probability.parse(@cutoff),
    @alternative,
    smallest: @smallest,
    largest: @largest,
    smallest_overlap: @smallest_overlap,
  )
}

// All of a row's numbers, and its verdicts.
pub fn numbers(row: StudyRow) -> Text {
  Table { a, b, c, d } = row.table
  test = "{row.p_value.fraction()} {row.adjusted.fraction()} {row.passes}"
  "{row.rank} {row.name} {a} {b} / {c} {d} {test} {row.fold.fraction()} {row.direction}"
}

pub fn untested(study: Study) -> List<Text> {
  study.untested.map(each => "{each.name} {each.size}")
}

pub fn left_out(study: Study) -> List<Text> {
  study.left_out.map(each => "{each.name} {each.overlap}")
}
