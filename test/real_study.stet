// Runs studies of the usual size from gene set text: 20,000 genes, and 15,000 categories with a
// million names in all. The expected answers were worked out separately, from the definitions, with
// Python's sets and fractions.
import codec
import fisher { Probability, Study, Table }
import sha256 { Sha256 }
import ./checking { check }

// Some names are repeated, and those from g20000 up weren't measured. One category in ten keeps to
// the first 3,000 genes, as half of the list does.
fn gene_sets() -> Text {
  var text = ""
  for at in 0..15_000 {
    size = if at % 1_000 == 0 { 2_500 } else { 2 + (at % 199).pow(2) / 200 }
    reach = if at % 10 == 3 { 3_000 } else { 21_000 }
    text.add("c{at}\tcategory {at}")
    for i in 0..size {
      text.add("\tg{(at * 7_919 + i * i * 31 + i * (at % 97)) % reach}")
    }

    text.add("\r\n")
  }

  text
}

fn gene_list(size: Size) -> List<Text> {
  List.filled_by(size, i => "g{if i % 2 == 0 { i * i * 13 % 3_001 } else { i * 4_799 % 21_000 }}")
}

// `digest` covers every row's numbers and genes, the dropped genes and the categories with no row.
fn check_study<E>(run: fn() -> Study fails E, counts: Str, digest: Str) {
  start = Clock.monotonic()
  study = run()
  took = Clock.monotonic() - start
  if took > 10s {
    panic("a study should take seconds at most, and took {took}")
  }

  var hash = Sha256.new()
  for row in study.rows {
    Table { a, b, c, d } = row.table
    hash.add("{row.rank} {row.name} {a} {b} {c} {d} {row.shared.join(" ")}\n")
    hash.add("{row.p_value.fraction()} {row.adjusted.fraction()} {row.passes} ")
    hash.add("{row.fold.fraction()} {row.direction}\n")
  }

  hash.add(study.dropped.join(" "))
  for untested in study.untested { hash.add("\n{untested.name} {untested.size}") }
  for left_out in study.left_out { hash.add("\n{left_out.name} shares {left_out.overlap}") }
  check("{study.rows.count(row => row.passes)} of {study.rows.size} pass", counts)
  check(codec.hex(hash.digest()), digest)
  Console.print("{counts}, in {took}")
}

fn main() {
  universe: List<Text> = List.filled_by(20_000, i => "g{i}")
  text = gene_sets()
  cutoff = Probability.parse("0.05")
  check_study(
    () => fisher.study(universe, gene_list(1_000), fisher.parse_gmt(text), cutoff),
    "1011 of 14929 pass",
    "ec5d6b6e73a95861c29c3934974d255c59da134da4aec1e0f7182330ef36bd17",
  )

  // A long list mustn't be searched once for each category.
  long_list = gene_list(12_000)
  check_study(
    () => fisher.study(universe, long_list, fisher.parse_gmt(text), cutoff, :greater, 10, 500),
    "3119 of 11872 pass",
    "62142a6d79ad4f34a665e230a29d5b0d88113ba800d492714380a2b37e5ef9cc",
  )

  // With a short list, 14,588 categories are left out, and the rest are corrected for them too.
  short_list = gene_list(100)
  check_study(
    () => fisher.study(universe, short_list, fisher.parse_gmt(text), cutoff, smallest_overlap: 3),
    "3 of 341 pass",
    "8850af7350298ab7eed731a5d1597669b329276db16d4047b72e2160e78adcee",
  )
}
