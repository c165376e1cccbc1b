# Notes

## Rules that must always hold
1. A product is exact. No carry is lost, and none overflows a limb. So schoolbook, Karatsuba and the
   hybrid give the same product, whatever the threshold.
2. A product has no more limbs than its two operands together, and no leading zero limb.
3. The schoolbook kernel writes into space that was sized beforehand, and never allocates or frees.
4. The hybrid splits at exactly its threshold, and plain Karatsuba down to single limbs.
5. `verify` multiplies the numbers that were written, and prints exactly those and their product.
6. I'm never told that recursion pays at a size where it wasn't measured to be reliably faster, and
   a size that was too noisy to tell is flagged. Where some runs found a threshold slower, it's
   called faster only if more runs found it faster. Recursion is reliably faster from a size only if
   at least two sizes from there up were faster, and they outnumber the noisy ones.
7. Saving and merging reports loses no run, and counts none twice.
8. The order of the reports, and repeats of a run, never change a size's verdict or what `recommend`
   prints.
9. I'm never advised to use or keep a threshold that isn't reliably faster. Nor am I advised one
   that, at a measured size that matters and where it splits, was untimed, or was slower than
   schoolbook in the pooled rounds or in most of the runs. Each part of `--sizes` has to name a
   measured size, and a range covers only its measured sizes.
10. The best average is at most 1% above an advised threshold's, or 3% if it's kept.
11. With `--define`, standard output never holds anything but the one line, and that has the same
    threshold that the same command advises without `--define`.

## Other rules
Measuring:
- Sizes and thresholds are sorted, and each is used once. They're from 1 to 2^46, above which no
  list could hold the scratch space. An absurd size or range within that limit runs until memory or
  patience gives out.
- A threshold of 1 acts as 2, since one limb can't be split.
- Timings leave out allocation. Both operands have exactly the size that's shown.
- A method stops after about twice `--time`, but not before six rounds. So it may have fewer rounds
  than `--rounds` asks for, and then only more time gives it more.
- `--seed` repeats a run's operands. A saved report has the seed of each run.
- The odds for `faster` and `slower` are estimated cautiously. From 23 rounds, they may take one
  more round's win than the exact odds would.

Saving, merging and comparing:
- If a save fails, the report is still printed. If both fail, the message says so of both.
- Merged runs may have different sizes and thresholds. Two runs are the same run only if their seeds
  and all their timings are equal.
- `compare` accepts a run that's in both of its files.
- Where `compare` groups one build's runs, the table's best time, spread and number of runs are
  those of the groups.

Recommending:
- `--sizes` drops the other sizes first. So a threshold that only they have isn't listed, and two
  runs that differ only there are one run.
- A `--current` that isn't listed or is `not timed` is refused even if every threshold is ruled out.
- Thresholds 1 and 2 are listed separately, and each counts as another threshold to measure.
- A ratio below 1 doesn't by itself rule a threshold out.
- A run counts among the runs that timed a threshold even if it was even or too noisy, or its calls
  were too short for the clock. So two losses, a win and such a run are exactly half, and don't rule
  the threshold out.
- Averages are compared to 12 digits, so that rounding can't decide a tie. Exactly 1% is within 1%,
  and exactly 1 isn't above 1.
- With no thresholds in the reports, none can be recommended.

Verifying:
- With operands of different sizes, the threshold applies to the shorter one.
- A line ends with LF or CR LF. A lone CR is a space, and doesn't end a comment.
- `verify` prints a line's product without waiting for more input. It stops at the first bad line,
  after printing the products of the lines before it. It may read and multiply later lines, but
  prints none of them.

The command line:
- `--help` with `--define` is a bad option, since the help would end up in the header. Otherwise
  `--help` ends the command line, so an option that's repeated after it isn't refused.
