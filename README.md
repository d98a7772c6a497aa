# fisher

This Stet package tells you whether a list of genes is unusually rich or poor in some categories,
such as pathways. It runs Fisher's exact test on each category, ranks the tests and applies a false
discovery cutoff. It computes with long integers, so tied tables and extremely small probabilities
need no tolerance, and whether a test passes never depends on the digits that you display.

It's proved that a study's counts, p-values and displayed digits are exact. So are its ranks and
verdicts, given a sort whose order is checked on every call. Reading gene set text, the wording of
messages and the speed are only tested. The last three sections give the details.

## Run a study
A study takes the genes that were measured (the *universe*), your list of genes, the categories and a
cutoff. Make a program, and add the package to it.

```sh
stet new my_study tool empty
cd my_study
stet add path/to/this/folder bio/fisher
```

Save this as src/main.stet, and run it with `stet run src/main.stet`.

```stet
import bio/fisher { Probability }

fn main() {
  // The genes g1 to g20 were measured, and x9 wasn't.
  universe: List<Text> = List.filled_by(20, i => "g{i + 1}")
  list = ["g1", "g2", "g3", "g4", "g5", "x9"]

  // Each line has a name, a description and then genes, with tabs between them.
  categories = fisher.parse_gmt(
    "growth\tcell growth\tg1\tg6\tg7\tg8\n" + "repair\tDNA repair\tg1\tg2\tg3\tg4\n"
  )

  study = fisher.study(universe, list, categories, Probability.parse("0.05"))
  Console.print("not measured: {study.dropped.join(" ")}")
  for row in study.rows {
    verdict = if row.passes { "passes" } else { "doesn't pass" }
    Console.print("{row.rank}. {row.name} {verdict}, with adjusted p {row.adjusted.scientific(3)}")
    Console.print("   fold {row.fold.decimal(1)} ({row.direction}), shares {row.shared.join(" ")}")
  }
}
```
```text
not measured: x9
1. repair passes, with adjusted p 2.06e-3
   fold 4.0 (enriched), shares g1 g2 g3 g4
2. growth doesn't pass, with adjusted p 1.00e0
   fold 1.0 (neither), shares g1
```

The list has four times as many of the repair genes as chance would give it, and that finding passes
a false discovery rate of 5%. If your categories aren't in gene set text, make each one with
`Category { name, genes }`.

### What's counted and tested
Names match exactly, and a repeated gene counts once. Genes outside the universe are dropped from
the list and the categories before anything is counted. A category is tested if it then isn't empty
and its size is from `smallest` to `largest`, even if it shares no gene with the list. By default
there are no limits. The test is two-sided, unless you pass `alternative: :greater` for enrichment
alone or `alternative: :less` for depletion alone. A study that tests nothing has no rows.

An empty name, as from a blank line in a file, is no gene. It's ignored in the universe, the list and
every category, as if it hadn't been given, and it isn't among the dropped genes.

To do without the rows that rest on a gene or two, give a smallest overlap, as in
`fisher.study(universe, list, categories, cutoff, smallest_overlap: 3)`. A tested category that
shares fewer genes than that with the list has no row, and is listed in `left_out`. The default is
0, which leaves nothing out, and a setting that leaves no rows is no failure.
- A category that's left out still counts as a test, since choosing the tests by their overlap would
  make the adjusted p-values too small. So the rows that stay are just as they are without the
  setting, and their ranks may have gaps.
- It applies to every alternative, and to depleted categories too. So it can leave out a category
  that would pass because it shares so little.

### The result
| Field | What it holds |
|-|-|
| `rows` | A row for each tested category that isn't left out, ranked among all the tested ones, with the smallest p-value first. |
| `dropped` | The list's genes that aren't in the universe, each once, in the order given. |
| `untested` | The `name` and `size` of each category that's empty or outside the size limits, in the order given. |
| `left_out` | The `name` and `overlap` of each tested category that shares too few genes, in the order given. |
| `row.name`, `row.index` | The category's name, and its position among those given, from 0. |
| `row.table`, `row.shared` | Its table, and the genes that it shares with the list, in the list's order. |
| `row.p_value`, `row.rank` | Its exact p-value, and its rank from 1. Equal p-values share a rank, as in 1, 2, 2, 4. |
| `row.adjusted`, `row.passes` | Its p-value after Benjamini and Hochberg's correction, and whether that's at most the cutoff. |
| `row.fold` | (overlap / list size) / (category size / universe size), as an exact `Fraction`. It has a probability's `fraction`, `decimal` and `scientific`, and can go in a string. |
| `row.direction` | `:enriched`, `:depleted` or `:neither`, as the fold is over 1, under it or exactly 1. |

### Refusals
A study fails with a `StudyError`, which is the first of these that applies. The last two usually
mean the wrong kind of identifier.

| Reason | When |
|-|-|
| `:repeated_category(name)` | Two categories have the same name. |
| `:smallest_over_largest` | The smallest size is over the largest. |
| `:no_gene_in_universe` | No gene of the list is in the universe. |
| `:no_category_gene_in_universe` | The categories name at least one gene, and none of those is in the universe. Size limits and the smallest overlap play no part in that. |

### Gene set text
`parse_gmt` reads one category from each line. A line has the category's name, a description that's
ignored and then any number of genes, all separated by tabs. Empty lines and empty gene fields are
ignored, but a line with a tab isn't empty. A line with no tab or with an empty name is refused with
a `GmtError`, whose `line` counts from 1 and includes the empty lines.

A line ends at a line feed, at a carriage return, or at a carriage return and then a line feed, which
is one ending. Endings may be mixed, and a refused line's number counts them all.

Spaces (U+0020) at both ends of every field are ignored. So a field of only spaces is empty, and so
is a line of only spaces. Spaces inside a name stay. Nothing else is trimmed, and nor are names that
you give to `study` directly.

**Gene set text is read as it stands.** Each of these mistakes can give you wrong rows with no error,
so check your text for them.
- The second field is always the description, so text without one loses each category's first gene.
- If you join two files with no line ending between them, the last category of the first merges with
  the first category of the second.
- `#` doesn't begin a comment. A line such as `#up` and its genes is tested as the category "#up", and
  counts in the correction.
- A byte order mark (U+FEFF) stays in the first name. So a later category with that name isn't seen
  as a repeat, and both are tested.

## Test tables of counts
If you already have the counts, you can test and rank the tables yourself.

```stet
import bio/fisher { Probability, Table }

fn main() {
  tea = Table { a: 3, b: 1, c: 1, d: 3 }.p_value()
  Console.print("{tea.fraction()} = {tea.decimal(4)}")

  // Is a list of 300 genes, out of 20,000, unusually rich in these categories?
  tables = [
    Table.of_overlap(overlap: 5, list: 300, category: 150, universe: 20_000),
    Table.of_overlap(overlap: 205, list: 300, category: 210, universe: 20_000),
  ]

  for row in fisher.rank(fisher.p_values(tables, :greater), Probability.parse("0.05")) {
    Console.print("{row.rank}. table {row.index}: {row.p_value.scientific(3)} {row.passes}")
  }
}
```
```text
17/35 = 0.4857
1. table 1: 5.21e-406 true
2. table 0: 7.58e-2 false
```

demo/main.stet is a longer example of ranking tables. To try it, run
`stet build demo/main.stet -o tmp/demo && tmp/demo` in this folder.

## The calls
| Call | What it does |
|-|-|
| `fisher.study(universe, list, categories, cutoff)` | Runs a whole study. It may also take `alternative`, `smallest`, `largest` and `smallest_overlap`. |
| `fisher.parse_gmt(text)` | Reads the categories in gene set text. |
| `Table { a, b, c, d }` | Makes a table whose rows are `a b` and `c d`. A count is from 0 to 2^56. |
| `Table.of_overlap(overlap, list, category, universe)` | Makes the table for a gene list and a category. It fails if the counts are impossible. |
| `t.p_value()` | Gives the two-sided p-value, which is the probability of a table that's no likelier than `t`. |
| `t.p_value(:greater)`, `t.p_value(:less)` | Give the one-sided p-values, for enrichment and depletion. |
| `fisher.p_values(tables, alternative)` | Gives the p-values of many tables, using all the cores. |
| `fisher.rank(tests, cutoff)` | Sorts p-values, smallest first, and applies Benjamini and Hochberg's procedure. Give it every test that you ran. Each row has `index`, `rank`, `p_value`, `adjusted` and `passes`. |
| `p.fraction()` | Writes a probability in lowest terms, as in `17/35`. `p.numerator` and `p.denominator` aren't reduced. |
| `p.decimal(places)`, `p.scientific(significant)` | Write it as `0.4857` or `4.857e-1`, rounded once, with ties to even. |
| `p.compare(q)` | Gives -1, 0 or 1, as `p` is exactly less than, equal to or greater than `q`. |
| `Probability.parse(text)` | Reads an exact probability, such as a cutoff, from `0.05`, `5e-8` or `1/20`. |
| `Probability.of(1, 20)`, `Probability.of_long(numerator, denominator)` | Make one from two integers, or from two `big.Nat`s of any length. They give none unless the fraction is from 0 to 1. |
| `Probability.one()` | Gives the probability 1. As a cutoff, it lets every test pass. |

A row's `adjusted` is the least p * tests / place, over it and the tests ranked after it, and the
test passes exactly when that's at most the cutoff. It's a `Frozen<Probability>`, so that rows can
share one, and you use it as you would any probability.

## Speed
The package steps from one table to the next by a small multiplication and an exact division, done in
one pass over a long integer. It walks either the tables that count or those that don't, whichever
seem fewer, since their total is known. These times are for one core, and all but the last three
come from bench/main.stet.

| Work | Time |
|-|-|
| 20,000 categories against a list of 1,000 genes out of 20,000 | 0.2 s, and 0.02 s to rank |
| One table with margins of 50,000 | 2 ms to 0.2 s |
| One table with margins of 1,000,000 and p = 0.05, two-sided | 0.3 s |
| The same table, one-sided | 58 s |
| Those margins with p = 10^-113625, two-sided, which is about the worst case | 73 s, in 14 MB |

A study of 20,000 genes and 15,000 categories, with a million names in all, takes about 0.3 s on four
cores, reading its text included. test/real_study.stet runs it.

The cost depends mostly on the smallest of the four margins. Time grows at worst with its square, and
memory in proportion to it. So a short row beside counts of billions is quick, but a table whose
margins are all in the billions will run out of memory, which ends your program. Nothing limits that
for you. `fraction` can take longer than the test did: 3 s at margins of 1,000,000.

## What's proved
These hold for every call that returns, and they rely on the claims of Stet's own `big` and `std`.
What's said of rankings and of a study's rows also relies on a sort, whose order is checked on every
call and isn't proved.

**P-values.** definition.stet says what one is, from factorials and with none of the code's
shortcuts. The proof reaches from there down to the long-integer arithmetic.
- A two-sided p-value is exactly the total probability of the tables that have the same margins and
  are no likelier than the observed one. So a tie is always included, and a likelier table never is.
- A one-sided p-value is exactly that of the tables whose `a` is at least the observed one for
  `:greater`, or at most that for `:less`.
- A p-value is never 0, and never more than 1.
- Of two tables with the same margins, the less likely has the smaller two-sided p-value, and tied
  ones have the same.
- Swapping rows, swapping columns or transposing never changes the two-sided result.
- `p_values` gives each table its own p-value, in order.
- `of_overlap` accepts exactly the possible counts, for a universe of up to 2^56, and its table has
  the overlap and the margins that were given.

**Ranking.** Here `tests` is the number of tests, and `place` is a test's position in the ranking,
from 1. Tied tests share a rank, but each has its own place.
- `compare` orders two probabilities as their exact fractions do. It multiplies long integers only
  for a near tie, where they differ by at most 1 part in 2^62 of their distance from 0 or 1.
- A ranking has every test once, with its own p-value.
- A test's `rank` is one more than the number of exactly smaller p-values, so only equal ones share
  it.
- A test passes exactly when it, or one ranked after it, has p <= place / tests * cutoff, in exact
  fractions.
- No test passes with a p-value over the cutoff, or while one with a smaller or equal p-value fails.
- A test's adjusted p-value is exactly the least p * tests / place, over it and those ranked after
  it, and it passes exactly when that's at most the cutoff.
- An adjusted p-value is never below the test's own p-value, or below the adjusted one of a test
  with a smaller or equal p-value.

**Studies.** study_definition.stet says what a result is, in terms of the names that `study` is
given, and counts no empty name as a gene. Reading those names with `parse_gmt` is only tested.
- A study is refused exactly when two categories have the same name, the smallest size is over the
  largest, no gene of the list is in the universe, or the categories name genes and none of those is
  in the universe. It gives the first of those reasons that applies.
- A category is tested exactly when the number of its genes in the universe is over 0 and within the
  size limits. The rest are listed with that number, in order. Which are tested never depends on the
  list.
- A tested category has a row exactly when it shares at least the smallest overlap. The others are
  listed as left out, with their overlaps, in order. Without the setting there are none.
- Every category that was given is in the result exactly once, and no other is.
- A row's table counts each gene of the universe once, by whether it's in the list and the category,
  and its p-value is that table's. Its fold and direction are exact.
- A row's rank, its adjusted p-value and whether it passes come from a ranking of all the tested
  categories, even those that are left out. Ties stay in the order given.
- A smallest overlap changes no number in the rows that stay, nor their order.
- `shared` has just the genes of the universe that are in both the list and the category, and
  `dropped` has just the list's genes that aren't in the universe. Neither repeats a gene.
- Repeating or reordering genes, or adding empty names, in the universe, the list or any category,
  never changes a number in any row.

**Reading and writing.** notation.stet says what number a text stands for.
- `parse` accepts exactly the decimals and fractions from 0 to 1 that are within `max_digits`, and
  gives the number that was written. `Probability.of` and `Probability.of_long` do the same for two
  integers.
- `decimal`, `scientific` and a probability in a string show the exact fraction, rounded once to the
  nearest, with ties to even, and with the right number of digits and the right exponent. So do a
  fold's.

**Crashes and endless loops.**
- `p_value` can't loop forever. That's only tested for the other calls.
- Nowhere in the package's own code can an index be out of range, a divisor be 0 or arithmetic
  overflow, apart from counters that go up by 1.

No limit on time or memory is proved, so a call can still run out of memory. It can also panic at one
of the checks below. Keeping a count in its range is up to you: building a `Table` with a negative
one panics, whereas `of_overlap` fails with an error that you can catch.

## What's checked on every call
Only a bug could break one of these, and the call would then panic.
- A ranking is in order, and equal p-values are in the order in which they were given. The sort
  itself isn't proved.
- `fraction` divides both numbers by a true common factor. Given that, it's proved to write the same
  number.

## What's only tested
These are tested, and aren't proved. AGENTS.md says where the tests are.
- `fraction` is in lowest terms. That rests on `big`'s greatest common divisor, which isn't proved.
- The two checks above always pass.
- P-values near 1 are ranked about as fast as others, and a batch's costly tables are shared among
  the cores. test/speed.stet times both.
- `parse` gives the right error, `study` gives the first name that's repeated, and each message has
  the right words.
- `parse_gmt` reads and refuses text as described above, so line endings and spaces don't change a
  study.
- A program that adds the package can be released. The scripts test/release_*.sh release both
  examples above and a program that makes every call.
- A study's shared and dropped genes are in the list's order, and a study of the usual size takes
  seconds at most. Generated studies are compared with counting by hand, and test/real_study.stet
  compares three of the usual size with answers from Python.
- The definition itself is Fisher's test. The p-values are compared with a plain version on
  every table with counts under 8, on generated ones and on ties and near ties. test/real_size.stet
  compares 60,000 p-values and four very large tables with answers from Python.
