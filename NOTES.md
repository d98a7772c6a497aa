# Notes

## Rules that must always hold
1. A p-value is the exact fraction, however small it is. It's never 0, and never more than 1. A batch
   gives each table its own, in order.
2. A table that's exactly as likely as the observed one is always included, and one that's likelier,
   however slightly, never is.
3. Swapping rows or columns never changes the two-sided result.
4. A test passes exactly when its adjusted p-value is at most the cutoff. That's decided from exact
   fractions, whatever digits are displayed.
5. A ranking has every test once, smallest p-value first, and only exactly equal p-values share a
   rank. No test passes while one with a smaller or equal p-value fails.
6. The digits that are displayed are the exact fraction's, rounded once.
7. A cutoff that's read from text is exactly the number that was written.
8. Repeating or reordering genes never changes a number in any row of a study. Empty gene names, line
   endings and spaces at the ends of a field of gene set text change nothing in its result.
9. A study's correction counts every tested category, and which ones are tested never depends on the
   gene list. The smallest overlap only takes away the rows that share fewer genes than that with
   the list. It changes nothing in those that stay, and without it nothing is left out.
10. Every category that was given appears exactly once in a study's result: as a row, as left out or
    as untested.
11. A study whose categories name genes, none of them in the universe, is always refused.
12. A program that adds the package can be released, whichever calls it makes.

## Other rules
- A table with an empty row or column is the only one with its margins, so its p-value is 1.
- A probability in a string has six significant digits, as in `4.85714e-1`.
- `parse` takes no sign, space or percent. It refuses a number with over 5,000 digits, or an exponent
  beyond 5,000, unless the caller raises `max_digits`.
- A study that's refused for a repeated name gives the first name to be repeated, even if that
  category wouldn't be tested.
