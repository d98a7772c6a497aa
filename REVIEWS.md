# Reviews

## 2027-01-07, at 129d283
No bug found.

### What was tried
A separate program added the package with `stet add`. Its answers were compared with a model in
Python's integers, fractions and sets, and none differed.
- 9,000 tables, turned every way, with symmetric margins for ties and with counts up to 2^56. Each
  had one of the three alternatives, and was written in every form.
- Every text of up to five characters from `015.eE-+/`, and 3,000 long fractions built with a known
  common factor.
- 3,000 rankings full of ties and of near ties down to 2^-300, many with a p-value as the cutoff.
- 1,200 studies read from gene set text, with repeated, unmeasured and look-alike names, twin
  categories, size limits and smallest overlaps.

README.md's two examples print what it says, and six batches at once agree with single calls.

Times were as README.md leads one to expect. A study of 20,000 genes and two million names took under
0.4 s, with lists of 1 to 20,000 genes. One of 850,000 genes with a list of 100,000 took 3 s, or 7 s
one-sided. Ranking a million tests took 1.3 s, and 5,000 tied long fractions took 0.14 s.

### For the owner to decide
Each of these follows README.md or NOTES.md, but could hurt a user. The universe is g1 to g20, the
list is g1 to g10 and the cutoff is 0.05. The gene set text has the lines "up" (g1 to g6) and "down"
(g11 to g16), which should each pass with a p-value of 7/646.

1. **Lines that end in a carriage return alone become one category, with no warning.** Some older Mac
   programs save text that way. The study has the one row "up", with the table 5 5 / 6 4 and a
   p-value of 1/1. "down" is nowhere in the result, and both findings are lost. Should `parse_gmt`
   refuse a carriage return inside a line?
2. **A category's genes are dropped without a trace.** With a space at the end of each line, or with
   `\r\r\n`, each category loses its last gene, and both p-values are 21/646. `dropped` covers only
   the list, and is empty. Should the result say how many genes each category lost?
3. **A smallest overlap can hide a finding.** With one of 1, "down" is left out although it passes,
   and `left_out` doesn't say that it did. Should it?
4. **Categories with the wrong kind of identifier aren't refused, as such a list is.** With G1 for g1
   in the gene sets, the study has no rows, and only `untested` shows why. A caller that prints just
   the rows reports that nothing was found.
5. **A byte order mark becomes part of the first name.** That category then can't be found by its
   name, and a second "up" is tested again instead of being refused.

The cost of huge tables is still there, which the owner has accepted: 40 s one-sided at margins of
1,000,000, and running out of memory ends the calling program.
