import big { Nat }
import ./helpers { nat, plain_choose, ratio }

// The test as SPEC.md words it, with no shortcuts: count the arrangements behind every table with
// the same margins, and add those that are no likelier than the observed one.
fn plain_p_value(t: Table, alternative: Alternative) -> (Nat, Nat) {
  (top, left, right) = (t.a + t.b, t.a + t.c, t.b + t.d)
  observed = plain_choose(left, t.a).mul(plain_choose(right, t.b))
  var included = nat(0), all = nat(0)
  for a in max(0, top - right)..=min(top, left) {
    ways = plain_choose(left, a).mul(plain_choose(right, top - a))
    all = all.add(ways)
    is_included = match alternative {
      :two_sided => ways.compare(observed) <= 0
      :greater => a >= t.a
      :less => a <= t.a
    }

    if is_included { included = included.add(ways) }
  }

  (included, all)
}

fn agrees_with_plain(t: Table) -> Bool {
  Alternative.all.all(alternative => {
    (included, all) = plain_p_value(t, alternative)
    p = t.p_value(alternative)
    p.numerator.mul(all) == included.mul(p.denominator)
  })
}

fn counts(a: Size, b: Size, c: Size, d: Size) -> Table { Table { a, b, c, d } }

expect counts(3, 1, 1, 3).p_value().fraction() == "17/35"  // Fisher's lady tasting tea
expect counts(3, 1, 1, 3).p_value(:greater).fraction() == "17/70"
expect counts(3, 1, 1, 3).p_value(:less).fraction() == "69/70"
expect counts(0, 0, 0, 0).p_value().fraction() == "1/1"
expect counts(5, 0, 9, 0).p_value().fraction() == "1/1"

test "every small table agrees with the plain version" {
  for a in 0..8 {
    for b in 0..8 {
      for c in 0..8 {
        for d in 0..8 { expect agrees_with_plain(counts(a, b, c, d)) }
      }
    }
  }
}

type Medium = Int where 0 <= it <= 60

test "larger tables agree with the plain version" (a: Medium, b: Medium, c: Medium, d: Medium) {
  expect agrees_with_plain(counts(a, b, c, d))
}

test "a short row beside a huge one agrees with it too" (a: Medium, b: Medium, c: Size, d: Size) {
  expect agrees_with_plain(counts(a, b, c, d))
}

test "steps whose factors don't fit in a word" {
  most = 1 << 56
  expect agrees_with_plain(counts(120, 160, most, most))
}

test "a tie is included even where the margins aren't symmetric" {
  // For a from 0 to 6, the arrangements are 210, 1764, 4410, 4200, 1575, 210 and 7.
  expect counts(0, 6, 7, 4).p_value().compare(ratio(210 + 210 + 7, 12_376)) == 0
  expect counts(5, 1, 2, 9).p_value().compare(ratio(210 + 210 + 7, 12_376)) == 0
}

test "a table that's likelier by 3 parts in 10^16 is left out" {
  half = 1 << 55
  likelier = counts(1, 4, half, half + 1)
  observed = counts(4, 1, half - 3, half + 4)
  expect agrees_with_plain(likelier) and agrees_with_plain(observed)

  // They're about 12/32 and 7/32. A test with a tolerance gives 12/32 for both.
  expect likelier.p_value().compare(ratio(11, 32)) > 0
  expect observed.p_value().compare(ratio(8, 32)) < 0
}

test "the smallest probability isn't rounded to 0" {
  p = counts(2000, 0, 0, 2000).p_value()
  expect p.numerator.mul(plain_choose(4000, 2000)) == p.denominator.mul(nat(2))
}

expect Table.of_overlap(12, 300, 40, 20_000) == counts(12, 288, 28, 19_672)

test "counts that no gene list could give are refused" {
  (overlap, list, category, universe) = each(
    (-1, 5, 5, 20),
    (6, 5, 9, 20),
    (6, 9, 5, 20),
    (1, 11, 11, 20),
    (0, 0, 0, -1),
    (0, Int.max_value(), Int.max_value(), Int.max_value()),
  )

  expect Table.of_overlap(overlap, list, category, universe) fails ImpossibleCounts { .. }
}

fn refusal(overlap: Int, list: Int, category: Int, universe: Int) -> Text {
  _ = Table.of_overlap(overlap, list, category, universe) catch e { return "{e}" }
  "accepted"
}

expect refusal(6, 5, 9, 20) == "a list of 5 and a category of 9 can't share 6 of 20 genes"
expect refusal(1, 5, 9, 1 << 56) == "accepted"
expect refusal(1, 5, 9, 1 << 57).ends_with("is over the limit of 2^56")

test "a batch gives each table's own p-value" {
  tables = [counts(3, 1, 1, 3), counts(0, 6, 7, 4)]
  expect p_values(tables).map(p => p.fraction()) == ["17/35", "61/1768"]
  expect p_values(tables, :greater).map(p => p.fraction()) == ["17/70", "1/1"]
}

test "a batch of no tables has no p-values" {
  expect p_values([], each(Alternative.all)).is_empty()
}

test "a batch of cheap and costly tables stays in order" {
  tables = List.filled_by(300, i => counts(i % 7 * 5, i, 300 - i, i % 11))
  alternative = each(Alternative.all)
  found = p_values(tables, alternative)
  expect found.size == tables.size
  for i, p in found { expect p.compare(tables[i].p_value(alternative)) == 0 }
}
