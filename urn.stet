// The hypergeometric distribution, as the claims in hypergeometric.stet use it. Nothing here is
// ever run.
import ./counting { combinations }

// Some marked and unmarked things, of which `drawn` are picked.
pub spec data Urn { drawn: Int, marked: Int, unmarked: Int }

// Whether every count of hits from 0 to `drawn` is possible.
pub spec fn Urn.is_roomy(self) -> Bool { 0 <= @drawn <= min(@marked, @unmarked) }

pub spec fn Urn.mirrored(self) -> Urn {
  Urn { drawn: @drawn, marked: @unmarked, unmarked: @marked }
}

// The number of ways to pick exactly this many marked things.
pub spec fn Urn.ways(self, hits: Int) -> Int {
  opaque

  claim result >= 0
  claim if @is_roomy() { (result > 0) == (0 <= hits <= @drawn) }

  combinations(@marked, hits) * combinations(@unmarked, @drawn - hits)
}

// The ways to get any count of hits in from..to.
pub spec fn Urn.ways_in(self, from: Int, to: Int) -> Int {
  decreases to - from

  claim result >= 0

  if to <= from { 0 } else { @ways_in(from, to - 1) + @ways(to - 1) }
}

pub spec fn Urn.all_ways(self) -> Int { @ways_in(0, @drawn + 1) }

pub proof fn Urn.range_splits(self, from: Int, middle: Int, to: Int) {
  require from <= middle <= to
  decreases to - middle

  claim @ways_in(from, to) == @ways_in(from, middle) + @ways_in(middle, to)

  if middle < to { @range_splits(from, middle, to - 1) }
}

pub proof fn Urn.ways_mirror(self, hits: Int) {
  claim @mirrored().ways(@drawn - hits) == @ways(hits)
}

pub proof fn Urn.range_mirrors(self, from: Int, to: Int) {
  decreases to - from

  claim @mirrored().ways_in(@drawn + 1 - to, @drawn + 1 - from) == @ways_in(from, to)

  if from < to {
    @range_mirrors(from, to - 1)
    @mirrored().range_splits(@drawn + 1 - to, @drawn + 2 - to, @drawn + 1 - from)
  }
}

// One more hit changes each of the two binomial coefficients by a small ratio. `halfway` has the
// first of them changed.
pub spec fn Urn.halfway(self, hits: Int) -> Int {
  combinations(@marked, hits + 1) * combinations(@unmarked, @drawn - hits)
}

pub proof fn Urn.one_more_hit(self, hits: Int) {
  require @is_roomy(), 0 <= hits < @drawn

  spec misses = @drawn - hits

  claim @halfway(hits) * (hits + 1) == @ways(hits) * (@marked - hits)
  claim @ways(hits + 1) * (@unmarked - misses + 1) == @halfway(hits) * misses
  claim @ways(hits + 1) * ((hits + 1) * (@unmarked - misses + 1))
    == @ways(hits) * ((@marked - hits) * misses)

  counting.choosing_one_more(@unmarked, misses - 1)
}

// Vandermonde's identity: over all the counts of hits, the ways add up to one binomial coefficient.
pub proof fn Urn.vandermonde(self, to: Int) {
  require 0 <= @marked, 0 <= @unmarked, @drawn < to
  decreases @unmarked

  claim @ways_in(0, to) == combinations(@marked + @unmarked, @drawn)

  @last_unmarked_thing(to)
  if @unmarked > 0 {
    Urn { ..self, unmarked: @unmarked - 1 }.vandermonde(to)
    Urn { ..self, drawn: @drawn - 1, unmarked: @unmarked - 1 }.vandermonde(to)
  }
}

// The last unmarked thing is either picked or not.
proof fn Urn.last_unmarked_thing(self, to: Int) {
  require 0 <= @marked, 0 <= @unmarked
  decreases to

  spec left = Urn { ..self, unmarked: @unmarked - 1 }
  spec picked = Urn { ..self, drawn: @drawn - 1, unmarked: @unmarked - 1 }

  claim if @unmarked > 0 {
    @ways_in(0, to) == left.ways_in(0, to) + picked.ways_in(0, to)
  }

  claim if @unmarked == 0 {
    @ways_in(0, to) == if @drawn < to { combinations(@marked, @drawn) } else { 0 }
  }

  if to > 0 {
    @last_unmarked_thing(to - 1)
    spec misses = @drawn - to + 1
    if @unmarked > 0 {
      prove combinations(@unmarked, misses)
        == combinations(@unmarked - 1, misses) + combinations(@unmarked - 1, misses - 1)
    }
  }
}

// Which side of a limit a number of ways is on.
pub type Side = over | at_most

// The first count of hits, from `from` on, whose ways aren't on this side of the limit.
pub spec fn Urn.end_of_run(self, from: Int, side: Side, limit: Int) -> Int {
  decreases @drawn + 1 - from

  claim from <= result <= max(from, @drawn + 1)
  claim every hits in from..result { (@ways(hits) > limit) == (side is :over) }
  claim result > @drawn or (@ways(result) > limit) != (side is :over)

  if from > @drawn or (@ways(from) > limit) != (side is :over) { return from }
  @end_of_run(from + 1, side, limit)
}

// The ways to get a count of hits in from..to that has at most `limit` ways of its own.
pub spec fn Urn.no_likelier_in(self, limit: Int, from: Int, to: Int) -> Int {
  decreases to - from

  if to <= from { return 0 }
  @no_likelier_in(limit, from, to - 1) + if @ways(to - 1) <= limit { @ways(to - 1) } else { 0 }
}

// The ways to get a count of hits that's no likelier than this one.
pub spec fn Urn.no_likelier(self, hits: Int) -> Int { @no_likelier_in(@ways(hits), 0, @drawn + 1) }

pub proof fn Urn.no_likelier_mirrors(self, hits: Int) {
  require @is_roomy()

  claim @mirrored().no_likelier(@drawn - hits) == @no_likelier(hits)

  @no_likelier_range_mirrors(@ways(hits), @drawn + 1)
}

proof fn Urn.no_likelier_range_mirrors(self, limit: Int, to: Int) {
  require 0 <= to <= @drawn + 1
  decreases to

  claim @mirrored().no_likelier_in(limit, 0, @drawn + 1)
    == @mirrored().no_likelier_in(limit, 0, @drawn + 1 - to) + @no_likelier_in(limit, 0, to)

  if to > 0 { @no_likelier_range_mirrors(limit, to - 1) }
}

// Whether one more hit is likelier.
pub spec fn Urn.rises_at(self, hits: Int) -> Bool { @ways(hits + 1) > @ways(hits) }

pub proof fn Urn.rising_by_ratio(self, hits: Int) {
  require @is_roomy(), 0 <= hits <= @drawn

  spec times = (@marked - hits) * (@drawn - hits)
  spec over = (hits + 1) * (@unmarked - @drawn + hits + 1)

  claim @rises_at(hits) == (times > over)
  claim (@ways(hits + 1) < @ways(hits)) == (times < over)

  if hits < @drawn {
    @one_more_hit(hits)
    counting.cancel_factor(@ways(hits), @ways(hits + 1), over)
  }
}

// Once the ways stop rising, they fall at every later step, since the ratio only shrinks.
proof fn Urn.falls_after(self, hits: Int, later: Int) {
  require @is_roomy(), 0 <= hits < later <= @drawn, not @rises_at(hits)

  claim @ways(later + 1) < @ways(later)

  @rising_by_ratio(hits)
  @rising_by_ratio(later)
}

// There's one peak: after a count that's no likelier than an earlier one, all are less likely
// still.
proof fn Urn.has_one_peak(self, first: Int, middle: Int, last: Int) {
  require @is_roomy()
  decreases last - first

  claim if 0 <= first < middle < last <= @drawn and @ways(middle) <= @ways(first) {
    @ways(last) < @ways(middle)
  }

  if 0 <= first < middle < last <= @drawn and @ways(middle) <= @ways(first) {
    if @rises_at(first) {
      @has_one_peak(first + 1, middle, last)
    } else {
      @has_one_peak(first, middle, last - 1)
      @falls_after(first, last - 1)
    }
  }
}

// Whether the counts with over `limit` ways are just those in from..to.
spec fn Urn.is_likelier_run(self, limit: Int, from: Int, to: Int) -> Bool {
  0 <= from <= to <= @drawn + 1
    and every hits in 0..@drawn + 1 { (@ways(hits) > limit) == (from <= hits < to) }
}

proof fn Urn.all_but_run(self, limit: Int, from: Int, to: Int, done: Int) {
  require @is_likelier_run(limit, from, to), 0 <= done <= @drawn + 1
  decreases done

  claim @no_likelier_in(limit, 0, done) == @ways_in(0, done) - @ways_in(from, min(to, done))

  if done > 0 { @all_but_run(limit, from, to, done - 1) }
}

// If neither neighbor is likelier, no count is.
pub proof fn Urn.peak_includes_all(self, hits: Int) {
  require @is_roomy(), 0 <= hits <= @drawn
  require not @rises_at(hits), not @mirrored().rises_at(@drawn - hits)

  claim @no_likelier(hits) == @all_ways()

  // The neighbor below is the mirror's neighbor above.
  @ways_mirror(hits - 1)
  prove every other in 0..@drawn + 1 { @ways(other) <= @ways(hits) } by {
    @has_one_peak(hits, hits + 1, other)
    @has_one_peak(other, hits - 1, hits)
  }
}

// The likelier counts are the run that starts beside this one.
pub proof fn Urn.run_is_the_rest(self, hits: Int) {
  require @is_roomy(), 0 <= hits <= @drawn, @rises_at(hits)

  spec end = @end_of_run(hits + 1, :over, @ways(hits))

  claim @ways_in(hits + 1, end) == @all_ways() - @no_likelier(hits)

  prove every other in 0..@drawn + 1 { (@ways(other) > @ways(hits)) == (hits < other < end) } by {
    @has_one_peak(other, hits, hits + 1)
    @has_one_peak(hits, end, other)
  }
}

// The counts that are no likelier are the two tails, which are both walked in the mirror.
pub proof fn Urn.tails_are_no_likelier(self, hits: Int) {
  require @is_roomy(), 0 <= hits <= @drawn, @rises_at(hits)

  spec mirror = @mirrored()
  spec near = @drawn - hits
  spec far = mirror.end_of_run(0, :at_most, mirror.ways(near))

  claim mirror.ways_in(0, far) + mirror.ways_in(near, @drawn + 1) == @no_likelier(hits)

  // The mirror has the same ways, for the observed table and for its neighbor.
  @ways_mirror(hits)
  @ways_mirror(hits + 1)
  prove every other in 0..@drawn + 1 {
    (mirror.ways(other) > mirror.ways(near)) == (far <= other < near)
  } by {
    mirror.has_one_peak(far, other, near)
    mirror.has_one_peak(near - 1, near, other)
  }

  mirror.all_but_run(mirror.ways(near), far, near, @drawn + 1)
  @no_likelier_mirrors(hits)
}

// A count's own ways are within its own limit, and not within any lower one.
pub proof fn Urn.likelier_includes_more(self, limit: Int, hits: Int, to: Int) {
  require 0 <= hits, limit < @ways(hits)
  decreases to

  claim @no_likelier_in(limit, 0, to) + (if hits < to { @ways(hits) } else { 0 })
    <= @no_likelier_in(@ways(hits), 0, to)

  if to > 0 { @likelier_includes_more(limit, hits, to - 1) }
}
