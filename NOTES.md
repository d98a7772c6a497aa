# Notes

## Open questions
None.

## Rules that must always hold
1. A p-value is the exact fraction, however small it is. It's never 0, and never more than 1.
2. A table that's exactly as likely as the observed one is always included, and one that's likelier,
   however slightly, never is.
3. Swapping rows or columns never changes the two-sided result.
4. Whether a test passes the cutoff is decided from exact fractions, whatever digits are displayed.
5. The ranking has every test once, smallest p-value first, and no test passes while one with a
   smaller or equal p-value fails.
6. The digits that are displayed are the exact fraction's, rounded once.
7. A cutoff that's read from text is exactly the number that was written.
8. A batch gives each table its own p-value, in order.
9. Only exactly equal p-values share a rank, whatever digits are displayed.
10. A test passes exactly when its adjusted p-value is at most the cutoff.
11. Repeating or reordering genes never changes a number in any row of a study.
12. A study's correction counts every tested category, and which ones are tested never depends on
    the gene list. So one that's left out for sharing too few genes still counts.
13. No row shares fewer genes with the list than the smallest overlap.
14. Every category that was given appears exactly once in a study's result: as a row, as left out or
    as untested.
15. The smallest overlap only takes rows away. It changes nothing in those that stay, and without it
    nothing is left out.
16. A program that adds the package can be released, whichever calls it makes.
17. Line endings, spaces at the ends of a field of gene set text, and empty gene names never change
    a study's result.
18. A study whose categories name genes, none of them in the universe, is always refused.

## Other rules
- A table with an empty row or column is the only one with its margins, so its p-value is 1.
- Equal p-values share a rank, as in 1, 2, 2, 4, and stay in the order in which they were given.
- A probability in a string has six significant digits, as in `4.85714e-1`.
- `parse` takes no sign, space or percent. It refuses a number with over 5,000 digits, or an exponent
  beyond 5,000, unless the caller raises `max_digits`.
- A study that tests nothing, or leaves out all that it tests, has no rows, and isn't refused
  for that.
- If a study could be refused for several reasons, a repeated name comes first, then crossed limits,
  then the list's genes and then the categories'. The name that's given is the first to be repeated,
  even if that category isn't tested.
- In gene set text, a line has a name, a description that's ignored and then any genes, separated by
  tabs. Empty lines and empty gene fields are ignored, but a line with a tab isn't empty. A byte
  order mark isn't trimmed. A refused line's number counts from 1, empty lines included.
