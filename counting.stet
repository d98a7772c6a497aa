// Factorials and binomial coefficients as claims use them. Nothing here is ever run.

pub spec fn factorial(n: Int) -> Int {
  claim result > 0

  if n <= 0 { 1 } else { n * factorial(n - 1) }
}

// The number of ways to choose k things from n, by Pascal's rule.
pub spec fn combinations(n: Int, k: Int) -> Int {
  claim result >= 0 and (result > 0) == (0 <= k <= n)

  if k < 0 or k > n { return 0 }
  if k == 0 { 1 } else { combinations(n - 1, k - 1) + combinations(n - 1, k) }
}

pub proof fn combinations_by_factorials(n: Int, k: Int) {
  require 0 <= k <= n
  decreases n

  claim combinations(n, k) * factorial(k) * factorial(n - k) == factorial(n)

  if k > 0 {
    combinations_by_factorials(n - 1, k - 1)
    if k < n { combinations_by_factorials(n - 1, k) }
  }
}

pub proof fn cancel_factor(a: Int, b: Int, factor: Int) {
  require factor > 0

  claim (a * factor == b * factor) == (a == b), (a * factor < b * factor) == (a < b)
}

pub proof fn combinations_are_symmetric(n: Int, k: Int) {
  claim combinations(n, k) == combinations(n, n - k)
}

pub proof fn choosing_one_more(n: Int, k: Int) {
  require 0 <= k < n

  claim combinations(n, k + 1) * (k + 1) == combinations(n, k) * (n - k)
}
