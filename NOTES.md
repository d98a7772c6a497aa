# Notes

## Open questions
None.

## Rules that must always hold
1. A p-value is the exact fraction, however small it is. It's never 0, and never more than 1.
2. A table that's exactly as likely as the observed one is always included, and one that's likelier,
   however slightly, never is.
3. Swapping rows or columns never changes the two-sided result.
4. Whether a test passes the cutoff is decided from exact fractions, whatever digits are displayed.
5. The ranking has every test once, smallest p-value first, and no test passes while one with a
   smaller or equal p-value fails.
6. The digits that are displayed are the exact fraction's, rounded once.
7. A cutoff that's read from text is exactly the number that was written.
8. A batch gives each table its own p-value, in order.
9. Only exactly equal p-values share a rank, whatever digits are displayed.
10. A test passes exactly when its adjusted p-value is at most the cutoff.
11. Repeating or reordering genes never changes a number in any row of a study.
12. A study's correction counts every tested category, and which ones are tested never depends on
    the gene list.

## Other rules
- The cutoff is Benjamini and Hochberg's, and a p-value exactly on its threshold passes.
- A test's adjusted p-value is the least p * tests / place, over it and all the tests ranked after
  it, with places counted from 1. It's exact.
- A test is two-sided unless the caller asks otherwise.
- No table is refused for its size, and a huge one-sided test has no quicker method.
- A table with an empty row or column is the only one with its margins, so its p-value is 1.
- Equal p-values share a rank, as in 1, 2, 2, 4, and stay in the order in which they were given.
- A probability in a string has six significant digits, as in `4.85714e-1`.
- `parse` takes no sign, space or percent. It refuses a number with over 5,000 digits, or an exponent
  beyond 5,000, unless the caller raises `max_digits`.
- In a study, names match exactly, case included, and a repeated gene counts once. Genes outside the
  universe are dropped from the list and the categories before anything is counted.
- A category is tested if it isn't empty and its size is within the limits, ends included, even if
  it shares no gene with the list. A study that tests nothing has no rows, and isn't refused.
- A row's shared genes are in the order in which the list first gives them. Dropped genes, each
  once, and untested categories are in the order given.
- A fold is (overlap / list size) / (category size / universe size), exactly, and is shown and
  rounded as a probability is. Over 1 is enriched, under 1 is depleted, and exactly 1 is neither.
- A study is refused if two categories have the same name, if the smallest size is over the largest,
  or if no gene of the list is in the universe. If several apply, the error is the first of those.
- In gene set text, empty lines, empty gene fields and one carriage return at a line's end are
  ignored. Nothing else is trimmed, not even a byte order mark. Any other line with no tab or an
  empty name is refused, by its number from 1, which counts the empty lines too.
