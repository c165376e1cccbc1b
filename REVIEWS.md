# Reviews

## 2027-01-07, at 39d5f5b

One bug, which takes a report that `measure` didn't write. None was found with real reports.

### Bug: with a time of "Infinity", the order of the reports changes the header

This writes two reports. In one round of p.json, schoolbook and threshold 16 both take `"Infinity"`.

    import json
    def save(name, seed, school, t16):
        t = lambda ns: {"rounds_ns": ns, "overhead_ns": 1}
        hybrids = [{"threshold": 16, "times": t(t16)}, {"threshold": 32, "times": t([94] * 8)}]
        rows = [{"limbs": n, "schoolbook": t(school), "karatsuba": t(school), "hybrids": hybrids}
                for n in (32, 64)]
        json.dump({"runs": [{"seed": seed, "rows": rows}]}, open(name, "w"))
    save("p.json", 1, ["Infinity"] + [100] * 7, ["Infinity"] + [60] * 7)
    save("q.json", 2, [100] * 8, [90] * 8)

**The right answer** is the same in either order, by rule 13 in NOTES.md. That could be a refusal
with exit code 2, which is what a time of `1e999` gets.

**The program** exits with 0 both times, with no warning:

    $ karatsuba recommend p.json q.json --define T
    #define T 16
    $ karatsuba recommend q.json p.json --define T
    #define T 32

Without `--define`, the first says `t=16: 1.11 on average, 1.11 at worst`, and the second says
`t=16: not reliably faster`. Rounds in which just one of the two times was infinite, or either or
both were 0, showed no such difference.

### For the owner to decide

Each of these looks deliberate, but could hurt a user.

1. **Should `--sizes` warn of a size that no report has?** After
   `measure -s 48,64 -t 2,3,4,8,48 --save r.json`, the command
   `recommend r.json --sizes 8,48,64 --define T` wrote `#define T 8`, with exit code 0 and no
   warning. Size 8 was named as one that matters, and threshold 8 splits there and was never timed
   there. With a report that has that size, it's `slower at 8 limbs`. README.md says that the advice
   says nothing about unmeasured sizes, but rule 11 reads as if this couldn't happen.
2. **Should `merge --save` replace a report whose runs it didn't load?** With six runs in all.json,
   `merge new1.json new2.json --save all.json` left two, with exit code 0 and no warning. Naming
   all.json as an input too is refused, so this is an easy next thing to try. README.md warns of
   replacing only for `measure --save`.
3. **Should a threshold be advised where most runs found it slower?** At 16 limbs, threshold 16 took
   80 ns against 100 in one run of 1,000 rounds, and 125 ns in three runs of 100. It won at 32 and
   64. `recommend` says `1.25 at worst` and `Use threshold 16.`, since only a pooled loss rules it
   out. There is a warning about noise, but with `--define` a build goes on with exit code 0.
4. **Should `verify` refuse a file whose lines end in a lone CR?** If it begins with a comment, as
   in `printf '# pairs\r2 3\r4 5\r' | karatsuba verify -`, nothing is multiplied, and the exit code
   is 0.

### What was tried

- **`--define`:** odd names, the ways to ask for help or misspell an option, `--current`, `--sizes`,
  and a full or closed output. Standard output never held anything but the one line.
- **`recommend`:** 1,200 drawn sets of reports, each also shuffled with repeats, merged, and run
  with `--define`. A third had zero, tiny, huge or infinite times. For the others, the averages,
  worst ratios and choice among the thresholds that remained matched Python's.
- **Report files:** empty, cut short, joined, nested, piped in, and with a repeated key. Saving over
  an input by a link, to a folder and to a full disk. A report of 500 runs took under 2 seconds to
  show, merge, recommend from or compare.
- **`measure`:** 1 to 20,000 limbs, 599 thresholds, extreme times, rounds and seeds, and a signal
  during a run, which left the old report whole. `compare` found no clear change in 120 cases
  between two sets of six runs of one build.
- **`verify`:** 250 drawn files against Python, on one to four cores, with comments, leading zeros,
  long lines and bad lines. Also a million limbs by 0 to 100, five million decimal digits, typing a
  line at a time, and its own output as input.

## 2027-01-07, at 844fc5e

No new bug. The code hasn't changed since the review above, so its bug and questions still stand.

### For the owner to decide

Each of these follows the rules as written, or common practice, but could hurt a user.

5. **Should `--define` say when better thresholds were ruled out just for being untimed?** After
   `measure --save a.json` and `measure -s 128,256 -t 48,64 --save b.json`, the command
   `recommend a.json --define T` wrote `#define T 16`. With b.json as well it wrote `#define T 48`,
   with exit code 0 and nothing on standard error. Every other threshold was `not timed`, which only
   the text shows. In a.json, 48 has an average of 1.07, and 16 has 1.30.
6. **Should a repeated `--sizes` be refused, or add up?** Only the last one counts, with no warning.
   After `measure -s 8,48,64 -t 8,48 --save r.json`, the command
   `recommend r.json -s 8 -s 48,64 --define T` wrote `#define T 8` for three reports of four. With
   `-s 8,48,64`, the advice was 48 each time, since 8 is slower at 8 limbs. `measure` too keeps just
   its last `--sizes` or `--save`.
7. **Should README.md say to measure on an idle machine?** With more busy processes than cores, and
   rounds of 4 ms (`--time 400ms` or `--rounds 25`), every second method's ratio was often out by a
   factor of three. Threshold 8 at 9 limbs is 0.89 when idle. In one of 241 runs of
   `measure -s 8,9,10,12 -t 4,8 --rounds 25` it was 3.28, the answer was `reliably faster from 9
   limbs`, and `--define` wrote 8 and exited with 0. There was a warning about noise, but it says to
   try more time, and on a shared core `--time 400ms` did worse than the default. False wins kept to
   about the stated 1 in 25 (7 of 180), and merging the 241 runs gave the idle verdicts.
8. **Should `--save /dev/stdout` be refused?** `measure --save /dev/stdout > r.json` exits with 0,
   but r.json has the table after the JSON, so `show` refuses it. Its first line alone does load.

### What was tried

- **`measure`:** some 450 real runs on a busy machine, with and without a pinned core, and a pause
  of three seconds at four points of a run, which changed no verdict. Sizes and ranges of 2^46 exit
  with 102.
- **`compare`:** 500 drawn pairs of builds with a known change, 1 to 30 runs each, and different
  sizes and thresholds from run to run. Every change was clear just where both had six runs of it.
  A case that only one build has is shown as new or missing.
- **Wide reports:** six runs of 127 sizes by 127 thresholds took under 2 seconds to show, recommend
  from or compare.
- **Report files:** eight merges saving to one file while it was being read, saving over an input by
  a hard link, a byte-order mark, extra fields, and names that aren't UTF-8.
- **`--define`:** odd spellings of `--current`, and a full or closed standard error.
- **`verify`:** 150 drawn inputs against Python, piped in pieces of 1 to 100,000 bytes, with long
  and short lines mixed, CR LF, a byte-order mark and bad lines. Also a bad line on a pipe that
  stays open, UTF-16, and appending the output to the input.
