// Counts the arrangements behind the tables that share a set of margins.
import big { Nat }
import ./binomial { choose }
import ./probability { Probability }
import ./tally { Tally }
import ./urn { Side, Urn }

// A table seen as a draw: of some marked and unmarked things, `drawn` were picked, and `hits` of
// those were marked. `drawn` is the table's smallest margin. That keeps the numbers short, and it
// means that there's a table with the same margins for every count of hits from 0 to `drawn`. The
// total is that of a table's four counts, each of up to 2^56.
pub data Draw { drawn: Int, marked: Int, unmarked: Int, hits: Int }
  where 0 <= hits <= drawn
    and drawn <= marked
    and drawn <= unmarked
    and unmarked <= (1 << 58) - marked

pub spec fn Draw.urn(self) -> Urn { Urn { drawn: @drawn, marked: @marked, unmarked: @unmarked } }

// Returns the probability of a draw that's no likelier than this one.
//
// As the hits go up, the arrangements rise to a peak and then fall. So the likelier draws are one
// run, which starts beside this draw, and the rest are the two tails on either side of that run.
// Only one of the two has to be added up, since they sum to a known total.
pub fn Draw.no_likelier(self) -> Probability {
  spec urn = @urn()

  claim result.is_fraction(urn.no_likelier(@hits), urn.all_ways())

  proof urn.vandermonde(@drawn + 1)
  draw = if @is_rising() { self } else { @mirrored() }
  if not draw.is_rising() {
    proof urn.peak_includes_all(@hits)
    return Probability.one()
  }

  proof urn.no_likelier_mirrors(@hits)
  all = draw.all_arrangements()
  included = if draw.has_short_tails() {
    draw.in_tails()
  } else {
    without(all, draw.in_likelier_run())
  }

  share(included, all)
}

// Guesses which is less to walk, as if the likelier run were centered on the mean. A wrong guess
// only costs time.
fn Draw.has_short_tails(self) -> Bool {
  require @drawn > 0

  mean = Int(i128(@drawn) * @marked / (@marked + @unmarked))
  min(2 * (mean - @hits), @drawn - @hits) > @drawn / 2
}

// The arrangements of the draws that are likelier than this one.
fn Draw.in_likelier_run(self) -> Nat {
  require @is_rising()

  claim result.value() == @urn().all_ways() - @urn().no_likelier(@hits)

  proof @urn().run_is_the_rest(@hits)
  observed = Walk.from(self)
  var next = copy observed
  next.step()
  next.sum_while(:over, observed.ways)
}

// The arrangements of the draws that are no likelier than this one. The near tail is walked from
// this draw outward, and the far one from its end inward, until it meets the likelier run.
fn Draw.in_tails(self) -> Nat {
  require @is_rising()

  claim result.value() == @urn().no_likelier(@hits)

  proof @urn().tails_are_no_likelier(@hits)
  near = Walk.from(@mirrored())
  far = Walk.from(Draw { ..@mirrored(), hits: 0 })
  in_far_tail = far.sum_while(:at_most, near.ways)
  in_far_tail.add(near.sum_to_end())
}

// Returns the probability of a draw with at least this many hits.
pub fn Draw.at_least(self) -> Probability {
  spec urn = @urn()

  claim result.is_fraction(urn.ways_in(@hits, @drawn + 1), urn.all_ways())

  proof urn.range_splits(0, @hits, @drawn + 1)
  proof urn.range_mirrors(0, @hits)
  if @hits == 0 { return Probability.one() }

  // Only the side that has fewer tables is walked.
  all = @all_arrangements()
  if @drawn - @hits < @hits { return share(Walk.from(self).sum_to_end(), all) }
  fewer = Draw { ..self, hits: @hits - 1 }.mirrored()
  share(without(all, Walk.from(fewer).sum_to_end()), all)
}

// Returns the probability of a draw with at most this many hits.
pub fn Draw.at_most(self) -> Probability {
  spec urn = @urn()

  claim result.is_fraction(urn.ways_in(0, @hits + 1), urn.all_ways())

  proof urn.range_mirrors(0, @hits + 1)
  @mirrored().at_least()
}

// The same table with marked and unmarked exchanged, so that more hits there are fewer here.
fn Draw.mirrored(self) -> Draw {
  Draw { drawn: @drawn, marked: @unmarked, unmarked: @marked, hits: @drawn - @hits }
}

// The arrangements behind all the tables with these margins.
fn Draw.all_arrangements(self) -> Nat {
  claim result.value() == @urn().all_ways() and result.value() > 0

  proof @urn().vandermonde(@drawn + 1)
  choose(@marked + @unmarked, @drawn)
}

// One more hit multiplies the arrangements by `marked_left * misses`, and divides them by
// `next_hits * next_unmarked_left`.
data Step { marked_left: Int, misses: Int, next_hits: Int, next_unmarked_left: Int }

fn Draw.next_step(self) -> Step {
  misses = @drawn - @hits
  Step {
    marked_left: @marked - @hits,
    misses,
    next_hits: @hits + 1,
    next_unmarked_left: @unmarked - misses + 1,
  }
}

// Whether a draw with one more hit is likelier than this one.
fn Draw.is_rising(self) -> Bool {
  claim result == @urn().rises_at(@hits)

  proof @urn().rising_by_ratio(@hits)
  step = @next_step()
  i128(step.marked_left) * step.misses > i128(step.next_hits) * step.next_unmarked_left
}

// A draw, and the number of arrangements that give it.
type Walk { draw: Draw, ways: Tally }
  claim @ways.value() == @draw.urn().ways(@draw.hits)

fn Walk.from(draw: Draw) -> Walk {
  claim result.draw == draw

  ways = choose(draw.marked, draw.hits).mul(choose(draw.unmarked, draw.drawn - draw.hits))
  Walk { draw, ways: Tally.of(ways) }
}

// Moves to the draw with one more hit.
fn Walk.step(edit self) {
  proved require @draw.hits < @draw.drawn

  claim @draw.urn() == (old @draw).urn() and @draw.hits == old @draw.hits + 1

  step = @draw.next_step()
  spec halfway = @draw.urn().halfway(@draw.hits)
  spec next = @draw.urn().ways(@draw.hits + 1)
  proof @draw.urn().one_more_hit(@draw.hits)
  if step.marked_left.checked_mul(step.misses) is some(times)
      and step.next_hits.checked_mul(step.next_unmarked_left) is some(over) {
    proof division_is_unique(@ways.value() * times, over, next, 0)
    @ways.scale(u64(times), u64(over))
  } else {
    // Each half is exact by itself, since it takes one binomial coefficient to its neighbor.
    proof division_is_unique(@ways.value() * step.marked_left, step.next_hits, halfway, 0)
    @ways.scale(u64(step.marked_left), u64(step.next_hits))
    prove @ways.value() == halfway
    proof division_is_unique(halfway * step.misses, step.next_unmarked_left, next, 0)
    @ways.scale(u64(step.misses), u64(step.next_unmarked_left))
  }

  @draw.hits += 1
}

// Adds up the arrangements of this draw and those with more hits, up to the first that isn't on
// this side of the limit.
fn Walk.sum_while(take self, side: Side, limit: Tally) -> Nat {
  spec urn = (old @draw).urn()
  spec start = old @draw.hits
  spec end = urn.end_of_run(start, side, limit.value())

  claim result.value() == urn.ways_in(start, end)

  var sum = Tally.zero()
  while @ways.exceeds(limit) == (side is :over) {
    invariant @draw.urn() == urn and start <= @draw.hits <= end
    invariant sum.value() == urn.ways_in(start, @draw.hits)
    decreases @draw.drawn - @draw.hits

    sum.add(@ways)
    if @draw.hits == @draw.drawn { break }
    @step()
  }

  sum.to_nat()
}

// Adds up the arrangements of this draw and all those with more hits.
fn Walk.sum_to_end(take self) -> Nat {
  claim result.value() == (old @draw).urn().ways_in(old @draw.hits, old @draw.drawn + 1)

  @sum_while(:over, Tally.zero())
}

fn without(all: Nat, part: Nat) -> Nat {
  proved require part.value() <= all.value()

  all.checked_sub(part) else panic("some of the tables outnumber all of them")
}

fn share(take part: Nat, take all: Nat) -> Probability {
  proved require 0 < all.value() and part.value() <= all.value()

  Probability.of_long(part, all) else panic("some of the tables outnumber all of them")
}
