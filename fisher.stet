// Fisher's exact test on two-by-two count tables, computed with long integers.

pub module

import ./hypergeometric { Draw }
import ./probability

// An exact fraction from 0 to 1, such as a p-value or a cutoff.
pub type Probability = probability.Probability

// A table of counts, whose top row is `a b` and whose bottom row is `c d`.
pub data Table { a: Size, b: Size, c: Size, d: Size }

// Returns the probability of a table that has the same margins and is no likelier than this one.
pub fn Table.p_value(self) -> Probability { @as_draw(@smallest_corner()).no_likelier() }

// A cell, as the smaller of its two margins, the larger one and its count.
type Corner = (Int, Int, Int)

fn corner(count: Size, beside: Size, under: Size) -> Corner {
  (count + min(beside, under), count + max(beside, under), count)
}

// The cell where the smaller row meets the smaller column. Ties go by the count and never by the
// position, so however a table is turned, the test does the very same work.
fn Table.smallest_corner(self) -> Corner {
  least(
    least(corner(@a, @b, @c), corner(@d, @b, @c)),
    least(corner(@b, @a, @d), corner(@c, @a, @d)),
  )
}

fn least(x: Corner, y: Corner) -> Corner {
  if x <= y { x } else { y }
}

fn Table.as_draw(self, smallest: Corner) -> Draw {
  (drawn, marked, hits) = smallest
  Draw { drawn, marked, unmarked: @a + @b + @c + @d - marked, hits }
}
