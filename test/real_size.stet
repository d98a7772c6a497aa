// Runs a batch of real size on all the cores, and some very large tables. The expected answers were
// worked out separately, from the definitions, with Python's integers and fractions.
import codec
import fisher { Alternative, Probability, Table }
import sha256 { Sha256 }
import ./checking { check }

// A list of 1,000 genes from 20,000, against 20,000 categories of 10 to 1,970 genes.
fn category_tables() -> List<Table> {
  List.filled_by(20_000, at => {
    category = 10 + (at % 199).pow(2) / 20
    Table.of_overlap(at * 7 % (category / 10 + 5), 1_000, category, 20_000)
  })
}

// `digest` covers the order of the tests, and each one's whole fraction and verdict.
fn check_batch(alternative: Alternative, passing: Int, digest: Str) {
  rows = fisher.rank(fisher.p_values(category_tables(), alternative), Probability.parse("0.05"))
  var hash = Sha256.new()
  for row in rows {
    hash.add("{row.index} {row.p_value.fraction()} {row.passes}\n")
  }

  check("{rows.count(row => row.passes)} pass", "{passing} pass")
  check(codec.hex(hash.digest()), digest)
}

fn check_table(a: Size, b: Size, c: Size, d: Size, expected: Str) {
  check(Table { a, b, c, d }.p_value().scientific(12), expected)
}

fn main() {
  check_batch(
    :two_sided,
    11_290,
    "98c88c52db66ce7e647f19ef33b298666791766d4e276fabe839505cc92e6ed1",
  )
  check_batch(:greater, 6_333, "74f9ee9eea1b264adecdc9af3c1ae7bbc7a54696d341e74ef8ddd67aeb1a43c7")
  check_batch(:less, 4_646, "606d8fa313110a0d2fc4670c724111201a13066163b72da6bc9d76dcdcdd6bec")
  check_table(25_200, 24_800, 24_800, 25_201, "1.14124889307e-2")
  check_table(37_500, 12_500, 12_500, 37_501, "5.41199448132e-5684")
  check_table(49_000, 1_000, 1_000, 49_001, "2.04319502476e-25847")
  check_table(900, 1_100, 3_000_000_000, 4_000_000_000, "5.47908977745e-2")
}
