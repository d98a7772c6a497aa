// Which categories is a list of 300 genes unusually rich in, out of 20,000 that were studied? The
// counts are made up.
import fisher { Probability, Table }

data Category { name: Text, genes: Int, in_list: Int }

const categories: List<Category> = [
  Category { name: "cell cycle", genes: 620, in_list: 24 },
  Category { name: "olfaction", genes: 400, in_list: 2 },
  Category { name: "ribosome", genes: 210, in_list: 205 },
  Category { name: "DNA repair", genes: 280, in_list: 9 },
  Category { name: "autophagy", genes: 150, in_list: 5 },
]

fn main() {
  tables = categories.map(
    category => Table.of_overlap(
      overlap: category.in_list,
      list: 300,
      category: category.genes,
      universe: 20_000,
    )
  )

  for row in fisher.rank(fisher.p_values(tables, :greater), Probability.parse("0.05")) {
    name = categories[row.index].name.pad_end(12)
    verdict = if row.passes { "enriched" } else { "-" }
    Console.print("{row.rank}  {name}{row.p_value.scientific(3).pad_end(11)}{verdict}")
  }
}
