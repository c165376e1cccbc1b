# Reviews

## 2027-01-07, at 39d5f5b

One bug, which takes a report that `measure` didn't write. None was found with real reports.

### Bug: with a time of "Infinity", the order of the reports changes the header

This writes two reports. In one round of p.json, schoolbook and threshold 16 both take `"Infinity"`.

    import json
    def save(name, seed, school, t16):
        t = lambda ns: {"rounds_ns": ns, "overhead_ns": 1}
        hybrids = [{"threshold": 16, "times": t(t16)}, {"threshold": 32, "times": t([94] * 8)}]
        rows = [{"limbs": n, "schoolbook": t(school), "karatsuba": t(school), "hybrids": hybrids}
                for n in (32, 64)]
        json.dump({"runs": [{"seed": seed, "rows": rows}]}, open(name, "w"))
    save("p.json", 1, ["Infinity"] + [100] * 7, ["Infinity"] + [60] * 7)
    save("q.json", 2, [100] * 8, [90] * 8)

**The right answer** is the same in either order, by rule 13 in NOTES.md. That could be a refusal
with exit code 2, which is what a time of `1e999` gets.

**The program** exits with 0 both times, with no warning:

    $ karatsuba recommend p.json q.json --define T
    #define T 16
    $ karatsuba recommend q.json p.json --define T
    #define T 32

Without `--define`, the first says `t=16: 1.11 on average, 1.11 at worst`, and the second says
`t=16: not reliably faster`. Rounds in which just one of the two times was infinite, or either or
both were 0, showed no such difference.

### For the owner to decide

Each of these looks deliberate, but could hurt a user.

1. **Should `--sizes` warn of a size that no report has?** After
   `measure -s 48,64 -t 2,3,4,8,48 --save r.json`, the command
   `recommend r.json --sizes 8,48,64 --define T` wrote `#define T 8`, with exit code 0 and no
   warning. Size 8 was named as one that matters, and threshold 8 splits there and was never timed
   there. With a report that has that size, it's `slower at 8 limbs`. README.md says that the advice
   says nothing about unmeasured sizes, but rule 11 reads as if this couldn't happen.
2. **Should `merge --save` replace a report whose runs it didn't load?** With six runs in all.json,
   `merge new1.json new2.json --save all.json` left two, with exit code 0 and no warning. Naming
   all.json as an input too is refused, so this is an easy next thing to try. README.md warns of
   replacing only for `measure --save`.
3. **Should a threshold be advised where most runs found it slower?** At 16 limbs, threshold 16 took
   80 ns against 100 in one run of 1,000 rounds, and 125 ns in three runs of 100. It won at 32 and
   64. `recommend` says `1.25 at worst` and `Use threshold 16.`, since only a pooled loss rules it
   out. There is a warning about noise, but with `--define` a build goes on with exit code 0.
4. **Should `verify` refuse a file whose lines end in a lone CR?** If it begins with a comment, as
   in `printf '# pairs\r2 3\r4 5\r' | karatsuba verify -`, nothing is multiplied, and the exit code
   is 0.

### What was tried

- **`--define`:** odd names, the ways to ask for help or misspell an option, `--current`, `--sizes`,
  and a full or closed output. Standard output never held anything but the one line.
- **`recommend`:** 1,200 drawn sets of reports, each also shuffled with repeats, merged, and run
  with `--define`. A third had zero, tiny, huge or infinite times. For the others, the averages,
  worst ratios and choice among the thresholds that remained matched Python's.
- **Report files:** empty, cut short, joined, nested, piped in, and with a repeated key. Saving over
  an input by a link, to a folder and to a full disk. A report of 500 runs took under 2 seconds to
  show, merge, recommend from or compare.
- **`measure`:** 1 to 20,000 limbs, 599 thresholds, extreme times, rounds and seeds, and a signal
  during a run, which left the old report whole. `compare` found no clear change in 120 cases
  between two sets of six runs of one build.
- **`verify`:** 250 drawn files against Python, on one to four cores, with comments, leading zeros,
  long lines and bad lines. Also a million limbs by 0 to 100, five million decimal digits, typing a
  line at a time, and its own output as input.
