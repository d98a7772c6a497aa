# Notes

## Open questions
- SPEC.md says "a false discovery cutoff" and names no procedure. The package uses Benjamini and
  Hochberg's, as R's `p.adjust(method = "BH")` does. A p-value exactly on its threshold passes.
- SPEC.md describes only the two-sided test, but "unusually rich" is a one-sided question. The
  package offers both, and the test is two-sided unless the caller asks otherwise.
- Should a table that's too large be refused? SPEC.md sets no limit, so none is. One whose margins
  are all in the billions runs out of memory, which ends the caller's program and loses the rest of
  its batch. The alternative is a limit that the caller can raise, and a `p_value` that can fail.
- Do one-sided tests have to be quick when every margin is near a million? Stepping from table to
  table, as SPEC.md asks, takes about a minute there for an ordinary p-value, where the two-sided
  test takes 0.3 s. Anything faster would need another way of adding up the tables.

## Rules that must always hold
1. A p-value is the exact fraction, however small it is. It's never 0, and never more than 1.
2. A table that's exactly as likely as the observed one is always included, and one that's likelier,
   however slightly, never is.
3. Swapping rows or columns never changes the two-sided result.
4. Whether a test passes the cutoff is decided from exact fractions, whatever digits are displayed.
5. The ranking has every test once, smallest p-value first, and no test passes while one with a
   smaller or equal p-value fails.
6. The digits that are displayed are the exact fraction's, rounded once.
7. A cutoff that's read from text is exactly the number that was written.
8. A batch gives each table its own p-value, in order.
9. Only exactly equal p-values share a rank, whatever digits are displayed.

## Other rules
- A table with an empty row or column is the only one with its margins, so its p-value is 1.
- Equal p-values share a rank, as in 1, 2, 2, 4, and stay in the order in which they were given.
- A probability in a string has six significant digits, as in `4.85714e-1`.
- `parse` takes no sign, space or percent. It refuses a number with over 5,000 digits, or an exponent
  beyond 5,000, unless the caller raises `max_digits`.
