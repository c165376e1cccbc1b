# Notes

## Open questions
- For "more than half of the runs that timed it", does a run count if its calls were too short for
  the clock? Today it does, like any run that's too noisy. So two losses, a win and such a run are
  exactly half, and don't rule the threshold out.

## Rules that must always hold
1. A product is exact. No carry is lost, and none overflows a limb.
2. A product has no more limbs than its two operands together, and no leading zero limb.
3. Schoolbook, Karatsuba and the hybrid give the same product, whatever the threshold.
4. The schoolbook kernel writes into space that was sized beforehand, and never allocates or frees.
5. I'm never told that recursion pays at a size where it wasn't measured to be reliably faster. A
   size that was too noisy to tell is flagged.
6. Saving and merging reports loses no run, and counts none twice.
7. The hybrid splits at exactly its threshold, and plain Karatsuba down to single limbs.
8. `verify` multiplies the numbers that were written, and prints exactly those and their product.
9. I'm never told that recursion is reliably faster from a size unless at least two sizes from there
   up were faster, and they outnumber the noisy ones.
10. A threshold is never called faster at a size where some runs found it slower, unless more runs
    found it faster.
11. I'm never advised to use or keep a threshold that's slower than schoolbook, or untimed, at a
    measured size that matters and where it splits, or that isn't reliably faster. Each part of
    `--sizes` has to name a measured size, and a range covers only its measured sizes.
12. The best average is at most 1% above an advised threshold's, or 3% if it's kept.
13. The order of the reports, and repeats of a run, never change a size's verdict or what
    `recommend` prints.
14. The header gets the same threshold that the same command advises without `--define`.
15. With `--define`, standard output never holds anything but that one line.
16. I'm never advised to use or keep a threshold that most runs found slower at a measured size that
    matters and where it splits.

## Other rules
- Sizes and thresholds are sorted, and each is used once. They're from 1 to 2^46, above which no
  list could hold the scratch space. A threshold of 1 acts as 2, since one limb can't be split.
- There is no smaller limit, so an absurd size or range runs until memory or patience gives out.
- With operands of different sizes, the threshold applies to the shorter one.
- Timings leave out allocation. Both operands have exactly the size that's shown.
- A method stops after about twice `--time`, but not before six rounds. So it may have fewer rounds
  than `--rounds` asks for, and then only more time gives it more.
- `--seed` repeats a run's operands. A saved report has the seed of each run.
- In the table, `-` means that no run timed that threshold at that size, and `?` that the calls were
  too short for the clock. That counts as too noisy.
- The odds for `faster` and `slower` are estimated cautiously. From 23 rounds, a verdict may take
  one more round's win than the exact odds would.
- Merged runs may have different sizes and thresholds. Two runs are the same run only if their seeds
  and all their timings are equal.
- `compare` accepts a run that's in both of its files.
- `--save` replaces its file whole or not at all. `merge` refuses to save over one of its inputs.
  If the save fails, the report is still printed. If both fail, the message says so of both.
- `compare` counts every run of both builds. Where it groups one build's runs, the table's best
  time, spread and number of runs are those of the groups.
- In a report, a disputed `slower` is `TOO NOISY`, so it doesn't block an answer below it.
- Noisy sizes, a report with no answer and a slower build all exit with 0.
- `recommend --sizes` drops the other sizes first. So a threshold that only they have isn't listed,
  and two runs that differ only there are one run.
- `recommend` refuses a `--current` that isn't listed or is `not timed`, even if every threshold is
  ruled out. One that's ruled out for another reason is to be changed.
- `recommend` lists thresholds 1 and 2 separately, and each counts as another threshold to measure.
- A ratio below 1 doesn't by itself rule a threshold out. It takes a `slower`, from the pooled
  rounds or from most of the runs. Runs that were even or too noisy count toward the total.
- With no thresholds in the reports, none can be recommended.
- `--help` with `--define` is a bad option, since the help would end up in the header.
- Otherwise `--help` ends the command line, so an option that's repeated after it isn't refused.
- Averages are compared to 12 digits, so that rounding can't decide a tie. Exactly 1% is within 1%,
  and exactly 1 isn't above 1.
- A line of `verify`'s input ends with LF or CR LF. A lone CR is a space, and doesn't end a comment.
- `verify` stops at the first bad line, after printing the products of the lines before it.
- `verify` prints a line's product without waiting for more input. It may read and multiply lines
  beyond a bad one, but prints none of them.
