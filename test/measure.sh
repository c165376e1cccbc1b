#!/bin/sh
# Measures, saves, merges, recommends and compares on a real clock. The machine may be busy, so this
# only relies on wide gaps: recursion is nearly twice as slow at 2 limbs, and 5 times as fast from
# 2,048.
set -eu

expect_line() {
  grep -qE -- "$2" "$1" || { echo "expected '$2' in $1, but got: $(cat "$1")"; exit 1; }
}

for run in 1 2 3 4 5 6; do
  "$PROGRAM" measure --sizes 2,2048,2560 --thresholds 2,32 --time 50ms --rounds 20 \
    --save "run$run" > out
  "$PROGRAM" show "run$run" | diff - out
done

"$PROGRAM" merge run1 run2 run3 run4 run5 run6 --save all > out
expect_line out '^ +2048 .* faster$'
expect_line out '^Recursion is reliably faster from 2048 limbs\.$'

"$PROGRAM" recommend all > out
expect_line out '^Use threshold 32\.$'

"$PROGRAM" recommend all --define KARATSUBA_THRESHOLD > threshold.h
echo '#define KARATSUBA_THRESHOLD 32' | diff - threshold.h

"$PROGRAM" compare run1 all > out
expect_line out '^2048 limbs, threshold 32 .* not clear'
expect_line out '^Current, 6 runs: Recursion is reliably faster from 2048 limbs\.$'

# --time sets how long it takes, whatever --rounds says. This needs under a second.
timeout 30 "$PROGRAM" measure --sizes 24 --rounds 1000000000 --time 10ms > out

for time in 1us 1ms 20ms; do
  for rounds in 6 1000 1000000 1000000000 9223372036854775807; do
    timeout 30 "$PROGRAM" measure --sizes 1,24,2048 --thresholds 32 --time $time --rounds $rounds \
      --save paced > out || { echo "--time $time --rounds $rounds ended with $?"; exit 1; }

    # However short the time, each of the nine timings has the six rounds that a verdict needs.
    test "$(grep -oE '"rounds_ns":\[([^],]+,){5}' paced | wc -l)" -eq 9
  done
done
