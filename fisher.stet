// Fisher's exact test on two-by-two count tables, computed with long integers.

pub module

part definition, enrichment, gmt, study_definition, proofs/enrichment, proofs/fisher

must only panic explicitly

import big { Nat }
import ./counting { combinations, factorial }
import ./genes { GeneList, Overlap, has_gene, measured_count, once_each, shared_count }
import ./hypergeometric { Draw }
import ./probability
import ./ranking
import ./urn { Urn }

// An exact fraction from 0 to 1, such as a p-value or a cutoff.
pub type Probability = probability.Probability

// An exact fraction that can be over 1, such as a fold enrichment.
pub type Fraction = probability.Fraction

// How many significant digits to show, which is at least 1.
pub type Digits = probability.Digits

// Why `Probability.parse` refused a text.
pub type ParseError = probability.ParseError

// One test's place in a ranking, its adjusted p-value, and whether that passes the cutoff.
pub type Ranked = ranking.Ranked

// A table of counts, whose top row is `a b` and whose bottom row is `c d`.
pub data Table { a: Size, b: Size, c: Size, d: Size }

// No gene list could give these counts, or the universe is over 2^56, the most that a Size holds.
pub data ImpossibleCounts { overlap: Int, list: Int, category: Int, universe: Int }

pub ImpossibleCounts is Shown {
  fn text(self) -> Text {
    if @universe > 1 << 56 {
      return "a universe of {@universe} genes is over the limit of 2^56"
    }

    "a list of {@list} and a category of {@category} can't share {@overlap} of {@universe} genes"
  }
}

// Makes the table for a list of genes and a category, from their sizes, the number of genes that
// they share and the number that were studied. The top row is the list, and the left column is the
// category, so `a` is the overlap.
pub fn Table.of_overlap(overlap: Int, list: Int, category: Int, universe: Int) -> Table
    fails ImpossibleCounts {
  claim succeeds
    == (0 <= overlap <= min(list, category) and list + category - overlap <= universe <= 1 << 56)
  claim if succeeds {
    result.a == overlap
      and result.a + result.b == list
      and result.a + result.c == category
      and result.a + result.b + result.c + result.d == universe
  }

  is_possible = 0 <= overlap <= min(list, category)
    and Size.of(universe) is not none
    and i128(list) + category - overlap <= universe
  if not is_possible { fail ImpossibleCounts { overlap, list, category, universe } }
  Table {
    a: overlap,
    b: list - overlap,
    c: category - overlap,
    d: universe - list - category + overlap,
  }
}

// Which of the tables with the same margins count toward a p-value.
// - `two_sided`: those that are no likelier than the observed table.
// - `greater`: those whose `a` is at least the observed one. This tests for enrichment.
// - `less`: those whose `a` is at most the observed one. This tests for depletion.
pub type Alternative = two_sided | greater | less

// Returns the exact p-value of Fisher's test. The time depends mostly on the smallest of the four
// margins, and at worst grows with its square.
pub fn Table.p_value(self, alternative: Alternative = :two_sided) -> Probability {
  claim terminates
  claim @has_p_value(alternative, result)

  // However unlikely the table is, its p-value is never 0.
  claim result.numerator.value() > 0

  // The work is done on the cell where the smaller row meets the smaller column. Ties go by the
  // count and not the position, so a two-sided test does the same work however a table is turned.
  diagonal = least(corner(@a, @b, @c), corner(@d, @b, @c))
  off_diagonal = least(corner(@b, @a, @d), corner(@c, @a, @d))
  (drawn, marked, hits) = least(diagonal, off_diagonal)
  draw = Draw { drawn, marked, unmarked: @a + @b + @c + @d - marked, hits }

  // With the margins fixed, `d` goes up when `a` does, and `b` and `c` go down.
  hits_follow_a = diagonal <= off_diagonal
  p = match alternative {
    :two_sided => draw.no_likelier()
    :greater => if hits_follow_a { draw.at_least() } else { draw.at_most() }
    :less => if hits_follow_a { draw.at_most() } else { draw.at_least() }
  }

  proof included_ways_mirror(draw.urn(), hits)
  spec urn = if hits_follow_a { draw.urn() } else { draw.urn().mirrored() }
  proof @p_value_of_draw(urn, min(@a, @d), alternative, p)
  p
}

// Returns each table's p-value, in the same order. The tables are shared among the cores.
pub fn p_values(tables: [Table], alternative: Alternative = :two_sided) -> List<Probability> {
  claim result.size == tables.size
  claim every i in 0..tables.size { tables[i].has_p_value(alternative, result[i]) }

  // This fills a list in place, since the prover can't show what `parallel.map` returns here.
  var found = List.filled(tables.size, Probability.one())

  // A single loop gives each core long runs of neighbors, and one run may hold all the costly
  // tables. Idle cores join an inner loop, which is short enough to be shared table by table.
  found.parallel_chunks(256, (start, edit block) => {
    block.parallel_each((i, edit p) => { p = tables[start + i].p_value(alternative) })
  })

  found
}

// Ranks tests by their p-values, smallest first, and adjusts those by Benjamini and Hochberg's
// procedure. A test passes if its adjusted p-value is at most `cutoff`, the false discovery rate.
// Give it every test that was run, since the adjustment depends on how many there were. Ties stay
// in the order given.
pub fn rank(tests: [Probability], cutoff: Probability) -> List<Ranked> {
  claim ranking.is_ranking_of(result, tests)
  claim ranking.has_exact_ranks(result), ranking.keeps_ties_in_order(result)
  claim ranking.is_adjusted(result, cutoff), ranking.applies_cutoff(result, cutoff)

  ranking.rank(tests, cutoff)
}

// A cell, as the smaller of its two margins, the larger one and its count.
type Corner = (Int, Int, Int)

fn corner(count: Size, neighbor: Size, other_neighbor: Size) -> Corner {
  (count + min(neighbor, other_neighbor), count + max(neighbor, other_neighbor), count)
}

fn least(x: Corner, y: Corner) -> Corner {
  if x <= y { x } else { y }
}
