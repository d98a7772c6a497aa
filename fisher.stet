// Fisher's exact test on two-by-two count tables, computed with long integers.

pub module

import ./probability

// An exact fraction from 0 to 1, such as a p-value or a cutoff.
pub type Probability = probability.Probability
