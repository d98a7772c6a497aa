# fisher

Fisher's exact test on two-by-two count tables, computed with long integers. Tied tables and
extremely small probabilities need no tolerance, and a false discovery cutoff is applied to exact
fractions, whatever digits you display.

Add it to a Stet program with `stet add path/to/this/folder bio/fisher`.

```stet
import bio/fisher { Probability, Table }

fn main() {
  tea = Table { a: 3, b: 1, c: 1, d: 3 }.p_value()
  Console.print("{tea.fraction()} = {tea.decimal(4)}")

  // Is a list of 300 genes, out of 20,000, unusually rich in these categories?
  tables = [
    Table.of_overlap(overlap: 5, list: 300, category: 150, universe: 20_000),
    Table.of_overlap(overlap: 205, list: 300, category: 210, universe: 20_000),
  ]

  for row in fisher.rank(fisher.p_values(tables, :greater), Probability.parse("0.05")) {
    Console.print("{row.rank}. table {row.index}: {row.p_value.scientific(3)} {row.passes}")
  }
}
```
```text
17/35 = 0.4857
1. table 1: 5.21e-406 true
2. table 0: 7.58e-2 false
```

demo/main.stet is a longer example. To try it: `stet build demo/main.stet -o tmp/demo && tmp/demo`.

| Call | What it does |
|-|-|
| `Table { a, b, c, d }` | A table whose rows are `a b` and `c d`. A count is from 0 to 2^56. |
| `Table.of_overlap(overlap, list, category, universe)` | The table for a gene list and a category. It fails if the counts are impossible. |
| `t.p_value()` | The two-sided p-value: the probability of a table that's no likelier than `t`. |
| `t.p_value(:greater)`, `t.p_value(:less)` | The one-sided p-values, for enrichment and depletion. |
| `fisher.p_values(tables, alternative)` | The same for many tables, on all the cores. |
| `fisher.rank(tests, cutoff)` | Sorts p-values, smallest first, and applies Benjamini and Hochberg's procedure. Give it every test that you ran. Each row has `index`, `rank`, `p_value` and `passes`. |
| `p.fraction()` | Lowest terms, as in `17/35`. `p.numerator` and `p.denominator` aren't reduced. |
| `p.decimal(places)`, `p.scientific(significant)` | `0.4857` or `4.857e-1`, rounded once, with ties to even. |
| `p.compare(q)` | -1, 0 or 1, exactly. |
| `Probability.parse(text)`, `Probability.of(1, 20)` | An exact cutoff, from `0.05`, `5e-8` or `1/20`, or from two integers. |

## Speed
The package steps from one table to the next by a small multiplication and an exact division, done in
one pass over a long integer. It walks either the tables that count or those that don't, whichever
seem fewer, since their total is known. These times are for one core, and all but the last three
come from bench/main.stet.

| Work | Time |
|-|-|
| 20,000 categories against a list of 1,000 genes out of 20,000 | 0.2 s, and 0.02 s to rank |
| One table with margins of 50,000 | 2 ms to 0.2 s |
| One table with margins of 1,000,000 and p = 0.05, two-sided | 0.3 s |
| The same table, one-sided | 58 s |
| Those margins with p = 10^-113625, two-sided, which is about the worst case | 73 s, in 14 MB |

The cost depends mostly on the smallest of the four margins. Time grows at worst with its square, and
memory in proportion to it. So a short row beside counts of billions is quick, but a table whose
margins are all in the billions will run out of memory, which ends your program. Nothing limits that
for you. `fraction` can take longer than the test did: 3 s at margins of 1,000,000.

## What's proved
These hold for every call that returns. They rely on the claims of Stet's own `big` and `std`.

**P-values.** definition.stet says what one is, from factorials and with none of the code's
shortcuts. The proof reaches from there down to the long-integer arithmetic.
- A p-value is exactly the share of all the arrangements that's behind the tables that count. For
  the two-sided test, those are the tables with the same margins that are no likelier than the
  observed one, so a tie is always included and a likelier table never is. The one-sided tests are
  exact too.
- It's never 0, and never more than 1.
- Of two tables with the same margins, the less likely has the smaller two-sided p-value, and tied
  ones have the same.
- Swapping rows, swapping columns or transposing never changes the two-sided result.
- `p_values` gives each table its own p-value, in order.
- `of_overlap` accepts exactly the possible counts, for a universe of up to 2^56, and its table has
  the overlap and the margins that were given.

**Ranking.** What's said of a ranking relies on its order, which is checked on every call.
- `compare` orders two probabilities as their exact fractions do. It multiplies long integers only
  for a near tie, where they differ by at most 1 part in 2^62 of their distance from 0 or 1.
- A ranking has every test once, with its own p-value.
- A test's `rank` is one more than the number of exactly smaller p-values, so only equal ones share
  it.
- A test passes exactly when it, or one ranked after it, has p <= place / tests * cutoff, in exact
  fractions, where places count from 1.
- No test passes with a p-value over the cutoff, or while one with a smaller or equal p-value fails.

**Reading and writing.** notation.stet says what number a text stands for.
- `parse` accepts exactly the decimals and fractions from 0 to 1 that are within `max_digits`, and
  gives the number that was written. `Probability.of` does the same for two integers.
- `decimal`, `scientific` and a probability in a string show the exact fraction, rounded once to the
  nearest, with ties to even, and with the right number of digits and the right exponent.

**Returning.** `p_value` always ends, its divisions leave no remainder, and the tables that it adds
up never outnumber all of them. Nowhere in the package's own code can an index be out of range, a
divisor be 0 or arithmetic overflow, apart from counters that go up by 1. No limit on time or
memory is proved, so a call can still be too large for any memory, or panic at one of the checks
below.

## What's checked on every call
Only a bug could break one of these, and the call would then panic.
- A ranking is in order, and equal p-values are in the order in which they were given. The sort
  itself isn't proved.
- `fraction` divides both numbers by a true common factor. Given that, it's proved to write the same
  number.

## What's only tested
- That `fraction` is in lowest terms, since `big`'s greatest common divisor isn't proved.
- That the two checks above always pass.
- That p-values near 1 are ranked about as fast as others, and that a batch's costly tables are
  shared among the cores. test/speed.stet times both.
- Which error `parse` gives for a text that it refuses, and the wording of the messages.
- That the definition itself is Fisher's test. The p-values are compared with a plain version on
  every table with counts under 8, on generated ones and on ties and near ties. test/real_size.stet
  compares 60,000 p-values and four very large tables with answers from Python.
