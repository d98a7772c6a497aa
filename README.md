# fisher

Fisher's exact test on two-by-two count tables, computed with long integers. SPEC.md describes it.
