// Times the package on a batch of tables of real size, and on single tables with very large counts.
import fisher { Alternative, Probability, Table }
import random

const universe = 20_000
const list = 1_000

// Most categories are small, and one in ten is several times as common in the list as by chance.
fn random_tables(categories: Size) -> List<Table> {
  var rng = random.new(1)
  List.filled_by(categories, at => {
    category = 10 + rng.below(1 << (4 + rng.below(8)))
    chance = if at % 10 == 0 { 4 * list } else { list }
    var overlap = 0
    for _ in 0..category { overlap += Int(rng.below(universe) < chance) }
    Table {
      a: overlap,
      b: list - overlap,
      c: category - overlap,
      d: universe - list - category + overlap,
    }
  })
}

fn timed<T>(label: Str, work: fn() -> T) -> T {
  start = Clock.monotonic()
  answer = work()
  Console.print("{label.pad_end(56)}{Clock.monotonic() - start}")
  answer
}

fn main() {
  tables = random_tables(20_000)
  cutoff = Probability.parse("0.05")
  for alternative in [Alternative.two_sided, :greater] {
    found = timed("{tables.size} tests, {alternative}", () => fisher.p_values(tables, alternative))
    rows = timed("  ranking", () => fisher.rank(found, cutoff))
    _ = timed("  scientific", () => found.sum(p => p.scientific(4).size))
    _ = timed("  fractions", () => found.sum(p => p.fraction().size))
    Console.print("  {rows.count(row => row.passes)} pass")
  }

  for (a, b) in [(25_200, 24_800), (37_500, 12_500), (49_000, 1_000)] {
    large = Table { a, b, c: b, d: a + 1 }
    _ = timed("{a} {b} / {b} {a + 1}, greater", () => large.p_value(:greater))
    p = timed("{a} {b} / {b} {a + 1}, two_sided", () => large.p_value())
    _ = timed("  scientific, {p}", () => p.scientific(4))
    _ = timed("  fraction", () => p.fraction())
  }
}
