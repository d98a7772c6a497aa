// The hypergeometric distribution, as the claims in hypergeometric.stet use it. Nothing here is
// ever run.
import ./counting { combinations }

// Some marked and unmarked things, of which `drawn` are picked.
pub spec data Urn { drawn: Int, marked: Int, unmarked: Int }

// Whether every count of hits from 0 to `drawn` is possible.
pub spec fn Urn.is_roomy(self) -> Bool { 0 <= @drawn <= min(@marked, @unmarked) }

pub spec fn Urn.mirrored(self) -> Urn {
  Urn { drawn: @drawn, marked: @unmarked, unmarked: @marked }
}

// The number of ways to pick exactly this many marked things.
pub spec fn Urn.ways(self, hits: Int) -> Int {
  opaque

  claim result >= 0
  claim if @is_roomy() { (result > 0) == (0 <= hits <= @drawn) }

  combinations(@marked, hits) * combinations(@unmarked, @drawn - hits)
}

// The ways to get any count of hits in from..to.
pub spec fn Urn.ways_in(self, from: Int, to: Int) -> Int {
  decreases to - from

  claim result >= 0

  if to <= from { 0 } else { @ways_in(from, to - 1) + @ways(to - 1) }
}

pub spec fn Urn.all_ways(self) -> Int { @ways_in(0, @drawn + 1) }

pub proof fn Urn.range_splits(self, from: Int, middle: Int, to: Int) {
  require from <= middle <= to
  decreases to - middle

  claim @ways_in(from, to) == @ways_in(from, middle) + @ways_in(middle, to)

  if middle < to { @range_splits(from, middle, to - 1) }
}

pub proof fn Urn.ways_mirror(self, hits: Int) {
  claim @mirrored().ways(@drawn - hits) == @ways(hits)
}

pub proof fn Urn.range_mirrors(self, from: Int, to: Int) {
  decreases to - from

  claim @mirrored().ways_in(@drawn + 1 - to, @drawn + 1 - from) == @ways_in(from, to)

  if from < to {
    @range_mirrors(from, to - 1)
    @ways_mirror(to - 1)
    @mirrored().range_splits(@drawn + 1 - to, @drawn + 2 - to, @drawn + 1 - from)
    prove @mirrored().ways_in(@drawn + 1 - to, @drawn + 2 - to) == @ways(to - 1)
  }
}

// One more hit changes each of the two binomial coefficients by a small ratio. `halfway` has the
// first of them changed.
pub spec fn Urn.halfway(self, hits: Int) -> Int {
  combinations(@marked, hits + 1) * combinations(@unmarked, @drawn - hits)
}

pub proof fn Urn.one_more_hit(self, hits: Int) {
  require @is_roomy(), 0 <= hits < @drawn

  spec misses = @drawn - hits

  claim @halfway(hits) * (hits + 1) == @ways(hits) * (@marked - hits)
  claim @ways(hits + 1) * (@unmarked - misses + 1) == @halfway(hits) * misses
  claim @ways(hits + 1) * ((hits + 1) * (@unmarked - misses + 1))
    == @ways(hits) * ((@marked - hits) * misses)

  counting.choosing_one_more(@marked, hits)
  counting.choosing_one_more(@unmarked, misses - 1)
  prove @ways(hits) == combinations(@marked, hits) * combinations(@unmarked, misses)
  prove @ways(hits + 1) == combinations(@marked, hits + 1) * combinations(@unmarked, misses - 1)
  prove @halfway(hits) * (hits + 1) == @ways(hits) * (@marked - hits)
  prove @ways(hits + 1) * (@unmarked - misses + 1) == @halfway(hits) * misses
}

// Vandermonde's identity: over all the counts of hits, the ways add up to one binomial coefficient.
pub proof fn Urn.vandermonde(self, to: Int) {
  require 0 <= @marked, 0 <= @unmarked, @drawn < to
  decreases @unmarked

  claim @ways_in(0, to) == combinations(@marked + @unmarked, @drawn)

  @last_unmarked_thing(to)
  if @unmarked > 0 {
    Urn { ..self, unmarked: @unmarked - 1 }.vandermonde(to)
    Urn { ..self, drawn: @drawn - 1, unmarked: @unmarked - 1 }.vandermonde(to)
  }
}

// The last unmarked thing is either picked or not.
proof fn Urn.last_unmarked_thing(self, to: Int) {
  require 0 <= @marked, 0 <= @unmarked
  decreases to

  spec left = Urn { ..self, unmarked: @unmarked - 1 }
  spec picked = Urn { ..self, drawn: @drawn - 1, unmarked: @unmarked - 1 }

  claim if @unmarked > 0 {
    @ways_in(0, to) == left.ways_in(0, to) + picked.ways_in(0, to)
  }

  claim if @unmarked == 0 {
    @ways_in(0, to) == if @drawn < to { combinations(@marked, @drawn) } else { 0 }
  }

  if to > 0 {
    @last_unmarked_thing(to - 1)
    spec misses = @drawn - to + 1
    if @unmarked > 0 {
      prove combinations(@unmarked, misses)
        == combinations(@unmarked - 1, misses) + combinations(@unmarked - 1, misses - 1)
      prove @ways(to - 1) == left.ways(to - 1) + picked.ways(to - 1)
    } else {
      prove @ways(to - 1) == if misses == 0 { combinations(@marked, @drawn) } else { 0 }
    }
  }
}

// Which side of a limit a number of ways is on.
pub type Side = over | at_most

// The first count of hits, from `from` on, whose ways aren't on this side of the limit.
pub spec fn Urn.end_of_run(self, from: Int, side: Side, limit: Int) -> Int {
  decreases @drawn + 1 - from

  claim from <= result <= max(from, @drawn + 1)
  claim every hits in from..result { (@ways(hits) > limit) == (side is :over) }
  claim result > @drawn or (@ways(result) > limit) != (side is :over)

  if from > @drawn or (@ways(from) > limit) != (side is :over) { return from }
  @end_of_run(from + 1, side, limit)
}
