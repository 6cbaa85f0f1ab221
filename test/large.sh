#!/bin/sh
# Runs large jobs through the built program, which checks each one on its simulator.
set -e

machine() {
  printf 'bed %s\ndot %s\nspeed %s\nacceleration %s\ndelay %s\n' "$@" > machine
}

expect_summary() {
  expected=$1
  shift
  "$PROGRAM" machine art --picture /dev/null "$@" > /dev/null 2> err || { cat err; exit 1; }
  grep -q -- "$expected" err || { echo "expected '$expected', but got: $(cat err)"; exit 1; }
}

# A halftone over the whole bed: 873,600 islands.
machine '600 400' 0.1 300 3000 250
awk 'BEGIN {
  for (y = 0; y < 780; y++) for (x = 0; x < 1120; x++) print "circle", 1 + (x + y) % 100, 20 + x / 2, 5 + y / 2, 0.2
}' > art
expect_summary '^3,120 sweeps in 1 pass'
expect_summary '^3,120 sweeps in 1 pass with 0 seams' --split 10

# As many specks, which all fall between the dots.
mv art halftone
awk '{ $5 = 0.01; print }' halftone > art
expect_summary '^sweeps: art:1: warning: .* (and 873,599 more)$'
mv halftone art

# The halftone as holes in one island, with as many protected areas, which overlap.
awk 'BEGIN { print "rect 50 19 4 562 392" } { $2 = 0; print; print "whole", $3, $4 - 300, 200, 200 }' art > holes
mv holes art
expect_summary '^3,920 sweeps in 1 pass with 0 seams' --split 0

# A machine that turns so quickly that each of 280 bars is worth a pass.
machine '600 400' 0.1 20 20000 250
awk 'BEGIN { for (x = 0; x < 280; x++) print "rect 50", 20 + 2 * x, 0, 0.2, 100 }' > art
expect_summary '^280,000 sweeps in 280 passes'

# The bars hang from a line.
echo 'rect 50 20 0 560 1' >> art
expect_summary ' in 280 passes with 279 seams' --split 1

# Each of those passes saves more than the longest wait.
echo 'settle 60000' >> machine
expect_summary ' in 280 passes with 279 seams' --split 1

# Marks below a dashed line, on the largest bed. Alone, they take 10 min 21 s and 3 min 20 s.
machine '10000 10000' 0.1 100 5000 250
awk 'BEGIN {
  for (x = 20; x < 9950; x += 28) print "rect 60", x, 20, 1, 2
  for (x = 20; x < 9950; x += 40) print "rect 60", x, 10, 38, 0.2
}' > art
expect_summary ', about 13 min 40 s'

# The largest bed, with the smallest dots and the slowest head.
machine '10000 10000' 0.001 1 1 1000000
echo 'rect 100 0.5 0 9999 10000' > art
"$PROGRAM" machine art 2> err | tail -n 1 > out
grep -q '^10,000,000 sweeps in 1 pass' err
grep -q '^time 100010642460\.' out
