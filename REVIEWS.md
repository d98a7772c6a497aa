# Reviews

## 2027-01-07, at 129d283
No bug found.

### What was tried
A separate program added the package with `stet add`. Its answers were compared with a model in
Python's integers, fractions and sets, and none differed.
- 9,000 tables, turned every way, with symmetric margins for ties and with counts up to 2^56. Each
  had one of the three alternatives, and was written in every form.
- Every text of up to five characters from `015.eE-+/`, and 3,000 long fractions built with a known
  common factor.
- 3,000 rankings full of ties and of near ties down to 2^-300, many with a p-value as the cutoff.
- 1,200 studies read from gene set text, with repeated, unmeasured and look-alike names, twin
  categories, size limits and smallest overlaps.

README.md's two examples print what it says, and six batches at once agree with single calls.

Times were as README.md leads one to expect. A study of 20,000 genes and two million names took under
0.4 s, with lists of 1 to 20,000 genes. One of 850,000 genes with a list of 100,000 took 3 s, or 7 s
one-sided. Ranking a million tests took 1.3 s, and 5,000 tied long fractions took 0.14 s.

### For the owner to decide
Each of these follows README.md or NOTES.md, but could hurt a user. The universe is g1 to g20, the
list is g1 to g10 and the cutoff is 0.05. The gene set text has the lines "up" (g1 to g6) and "down"
(g11 to g16), which should each pass with a p-value of 7/646.

1. **Lines that end in a carriage return alone become one category, with no warning.** Some older Mac
   programs save text that way. The study has the one row "up", with the table 5 5 / 6 4 and a
   p-value of 1/1. "down" is nowhere in the result, and both findings are lost. Should `parse_gmt`
   refuse a carriage return inside a line?
2. **A category's genes are dropped without a trace.** With a space at the end of each line, or with
   `\r\r\n`, each category loses its last gene, and both p-values are 21/646. `dropped` covers only
   the list, and is empty. Should the result say how many genes each category lost?
3. **A smallest overlap can hide a finding.** With one of 1, "down" is left out although it passes,
   and `left_out` doesn't say that it did. Should it?
4. **Categories with the wrong kind of identifier aren't refused, as such a list is.** With G1 for g1
   in the gene sets, the study has no rows, and only `untested` shows why. A caller that prints just
   the rows reports that nothing was found.
5. **A byte order mark becomes part of the first name.** That category then can't be found by its
   name, and a second "up" is tested again instead of being refused.

The cost of huge tables is still there, which the owner has accepted: 40 s one-sided at margins of
1,000,000, and running out of memory ends the calling program.

## 2027-01-07, a second look, at 7f68f8c
One bug found. It isn't in the answers, which were all right.

### Bug: a program that calls `study` can't be released
**Input.** In an empty folder, write `stet 55` in package.stet, and save README.md's second example,
unchanged, as src/main.stet. Run `stet add path/to/this/folder bio/fisher`, and then `stet release`.

**The right answer** is a released program, as README.md's first example gives by the same steps.
SPEC.md asks for a package that other programs import, and a release is how a Stet program ships.

**What it did.** With Stet 20270105-b000e3838, it exits with 1 and releases nothing:

```text
release: FAILED: 2 claims aren't proved (deps/bio.fisher/enrichment.stet:204, deps/bio.fisher/proofs/ranking.stet:117).
```

The search reaches its limit at proofs/genes.stet:21 and 43, and at proofs/ranking.stet:114. It fails
with `--fresh` and with `--thorough` too, and the caller's `stet prove` says NOT READY. A second
caller failed in the same way, and was released once its code for studies was taken out.

Only a caller sees it. `stet prove --thorough` and `stet release` pass in the package's own folder.
In the caller, `stet prove deps` passes, and `stet build` makes a program that prints the right rows.

### What was tried
The first review compared answers. This one looked at how callers build, and at the files they read.
- Batches of 0, 1, 255, 256, 257, 513 and 1,025 tables with counts up to 2^56, and one of 80 whose
  smallest margins are in the hundreds or thousands, with each alternative. Ranks, verdicts, lowest
  terms and digits match Python's in a release, in plain, `--dev`, `--min` and `--js` builds, and on
  one core.
- Adjusted p-values used as cutoffs and ranked again, a tiny p-value written and read back, and a
  million digits of one.
- Gene set text that's doubled, joined or cut short, that has a header or weights, or that's laid out
  in columns.
- Studies of a million categories (1.2 s), and of 226 MB of text (2 to 7 s, in up to 1.2 GB).

### For the owner to decide
These follow README.md or NOTES.md, and go on from the five above, with the same genes and text.

6. **An empty name is a gene, and gets a list of the wrong kind past its refusal.** A blank line in
   each of two files is enough. With "" added to the universe, and G1 to G10 and "" as the list, the
   study isn't refused. Both rows have a p-value of 1/1, and only `dropped` shows why. With the right
   list, a blank in the universe alone moves the p-values to 5/1292 and 4/323, with no sign at all.
   Should `study` refuse an empty name, or ignore it as `parse_gmt` does?
7. **Gene set text in a slightly different shape gives wrong rows, with no warning.** Should README.md
   warn of these? `parse_gmt` can't always tell.
   - With no description column, each category loses its first gene, and both p-values are 21/646.
   - If two files are joined and the first has no final line feed, "down" becomes part of "up". The
     one row has a p-value of 1/1, and both findings are lost.
   - A line that's commented out with `#` is still tested, as "#up", and counts in the correction.

Two jobs were slow, as README.md's account of the costs allows. A batch of 20,000 made-up RNA read
counts, whose smallest margins reach 180,000, took 15 s on four cores, or 49 s one-sided. Ranking
20,000 long p-values that were built to be near ties, from counts of 10^16, took 39 s.
