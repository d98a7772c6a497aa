// A test takes only one of the two routes, so this tries both, ties and all, on the same draws.
test "the tails and the likelier run add up to all the arrangements" {
  for marked in 1..20 {
    for unmarked in 1..20 {
      for drawn in 1..=min(marked, unmarked) {
        for hits in 0..drawn {
          draw = Draw { drawn, marked, unmarked, hits }
          if not draw.is_rising() { break }
          expect draw.in_tails().add(draw.in_likelier_run()) == draw.all_arrangements()
        }
      }
    }
  }
}

expect Draw { drawn: 1000, marked: 1000, unmarked: 1000, hits: 20 }.has_short_tails()
expect not Draw { drawn: 1000, marked: 1000, unmarked: 1000, hits: 480 }.has_short_tails()
