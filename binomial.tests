import ./helpers { nat, plain_choose }

test "the first rows of Pascal's triangle" {
  var row: List<Nat> = [nat(1)]
  for n in 0..=100 {
    for k, entry in row { expect choose(n, k) == entry }
    row = List.filled_by(n + 2, k => if 0 < k <= n { row[k - 1].add(row[k]) } else { nat(1) })
  }
}

test "a few things from any number" (rest: Size, k: u8) {
  expect choose(rest + k, k) == plain_choose(rest + k, k)
}

test "products that are long enough to be split" {
  (n, k) = each((4096, 2048), (20_000, 729), (20_000, 19_039), (Int.max_value(), 200))
  expect choose(n, k) == plain_choose(n, k)
}

expect choose(100, 50).decimal() == "100891344545564193334812497256"
expect primes_up_to(49) == [2, 3, 5, 7, 11, 13, 17, 19, 23, 29, 31, 37, 41, 43, 47]
