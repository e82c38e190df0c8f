#!/bin/sh
# Runs ten million terms through each kind of sum, in an optimized build. The expected answers are
# from Python's exact integers.
set -eu
folder=$(mktemp -d)
trap 'rm -rf "$folder"' EXIT

stet build bench/sums.stet -o "$folder/sums" >"$folder/built.txt" 2>&1 || { cat "$folder/built.txt"; exit 1; }
"$folder/sums" | sed 's/ in .*//' >"$folder/answers.txt"
diff - "$folder/answers.txt" <<'END'
sum: 6.93147130559947809439183838236e-1
mean: 6.93147130559947809439183838236e-8
norm: 1.28254979117702538463156584247e+0
dot: -3.33906193926577641305711507872e-6
total: 6.93147130559947809439183838236e-1
a million totals: 1.00000000000000005551115123126e+5
sum of double-doubles: 6.93147130559947810040393138080e-1
norm of double-doubles: 1.28254979117702538574400045841e+0
dot of one of each: -3.33906193926577641595328964561e-6
dot of double-doubles: 1.64493396684823142400666232206e+0
END
