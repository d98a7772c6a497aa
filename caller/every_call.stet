// Makes every public call, for test/release_every_call.sh to release.
import big { Nat }
import fisher { Alternative, Category, Fraction, Probability, Table }

fn show_probability(p: Probability) {
  Console.print("{p} {p.fraction()} {p.decimal(3)} {p.scientific(2)}")
  Console.print("{p.compare(Probability.one())}")
}

fn show_fraction(fold: Fraction) {
  Console.print("{fold} {fold.fraction()} {fold.decimal(3)} {fold.scientific(2)}")
}

fn make_probabilities() {
  show_probability(Probability.of(1, 20) else panic("1/20 is a probability"))
  show_probability(
    Probability.of_long(Nat.from_u64(1), Nat.from_u64(3)) else panic("1/3 is a probability")
  )
  _ = Probability.parse("5e-80", max_digits: 10) catch e { Console.print("{e}") }
}

fn rank_tables(alternative: Alternative, cutoff: Probability) {
  tea = Table { a: 3, b: 1, c: 1, d: 3 }
  show_probability(tea.p_value(alternative))
  for row in fisher.rank(
    fisher.p_values([tea, Table.of_overlap(6, 10, 6, 20)], alternative),
    cutoff,
  ) {
    show_probability(row.adjusted)
  }

  _ = Table.of_overlap(2, 1, 1, 1) catch e { Console.print("{e}") }
}

fn run_studies(alternative: Alternative, cutoff: Probability) {
  universe = ["g1", "g2", "g3", "g4"]
  categories = fisher.parse_gmt("A\t\tg1\tg2\n") + [Category { name: "B", genes: ["g3"] }]
  for row in fisher.study(universe, ["g1"], categories, cutoff, alternative, 1, 3, 1).rows {
    show_fraction(row.fold)
  }

  _ = fisher.study(universe, ["G1"], categories, cutoff) catch e { Console.print("{e}") }
  _ = fisher.parse_gmt("A") catch e { Console.print("{e}") }
}

fn main() {
  make_probabilities()
  cutoff = Probability.parse("0.05")
  for alternative in Alternative.all {
    rank_tables(alternative, cutoff)
    run_studies(alternative, cutoff)
  }
}
