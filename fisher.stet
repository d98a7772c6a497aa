// Fisher's exact test on two-by-two count tables, computed with long integers.

pub module
