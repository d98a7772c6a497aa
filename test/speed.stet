// Times two jobs that should cost about the same, so that the machine's own speed doesn't matter.
import cores
import fisher { Probability, Table }

// Each job's best time is used, since other scripts run beside this one.
fn check_times<T>(what: Str, at_most: Int, job: fn() -> T, baseline: fn() -> T) {
  var best = 1h, best_baseline = 1h
  for _ in 0..5 {
    best = min(best, time_of(job))
    best_baseline = min(best_baseline, time_of(baseline))
  }

  if best > best_baseline * at_most {
    panic("{what} took {best}, which is over {at_most} times {best_baseline}")
  }
}

fn time_of<T>(job: fn() -> T) -> Duration {
  start = Clock.monotonic()
  _ = job()
  Clock.monotonic() - start
}

// Every category here is depleted, so the p-values are tiny for `:less`, and all but 1 for
// `:greater`.
fn check_ranking_near_one() {
  tables =
    List.filled_by(500, i => Table { a: 1 + i * 7 % 10, b: 3_000 + i, c: 1 << 24, d: 1 << 28 })
  near_zero = fisher.p_values(tables, :less)
  near_one = fisher.p_values(tables, :greater)
  cutoff = Probability.parse("0.05")
  check_times(
    "ranking p-values near 1",
    at_most: 20,
    () => fisher.rank(near_one, cutoff),
    () => fisher.rank(near_zero, cutoff),
  )
}

// A list of cheap tables with 16 costly ones, which begin at 0 and are `apart` from each other.
fn batch(apart: Size) -> List<Table> {
  var tables = List.filled(20_000, Table { a: 3, b: 1, c: 1, d: 3 })
  for i in 0..16 {
    tables[i * apart] = Table { a: 10_100, b: 9_900, c: 9_900, d: 10_101 }
  }

  tables
}

// Costly tables are side by side whenever the categories are listed by size.
fn check_sharing_among_cores() {
  side_by_side = batch(apart: 1)
  spread_out = batch(apart: 1_250)
  check_times(
    "a batch with its costly tables side by side",
    at_most: 2,
    () => fisher.p_values(side_by_side, :greater),
    () => fisher.p_values(spread_out, :greater),
  )
}

fn main() {
  // With a core for each costly table, the times would mostly measure how soon the cores wake.
  cores.at_most(4)
  check_ranking_near_one()
  check_sharing_among_cores()
}
