#!/bin/sh
# Replaces an old survey by a new one, each of two points to the square meter, in a pond that's 500 m
# wide. Scripts get a build that's over twice as slow as the real one, so the pond is only 250 m long
# here. slow/replace.sh makes it 1,000 m, for a million points over a million.
set -eu
. "$(dirname "$0")/helpers.sh"
cpu_seconds=30
long=${1:-250}

# A thousand rows of points at one height, starting so far from the west. They're in every lane of
# 25 m, or else in every other one.
survey() {
  awk -v long=$long -v west="$1" -v z="$2" -v every="$3" 'BEGIN {
    print "x,y,z"
    for (lane = 0; lane < 20; lane += every) for (row = 0; row < 50 * every; row++) {
      y = 25 * lane + 0.25 + row / 2 / every * 0.98
      for (x = west; x < long; x++) printf "%.3f,%.3f,%s\n", x, y, z
    }
  }'
}

survey 0.25 0 1 > may.csv
survey 0.75 0.03 1 > june.csv
new_rectangle $long 500 2
quickly patch new.bps may.csv -o may.bps
for reach in 2 20; do
  quickly patch may.bps june.csv -o june.bps --replace $reach
  grep "^old points: $((1000 * long)) retired, 0 raised, 0 left on the floor$" err
  grep '^0.030,0.000,0.000,0,$' out
done

# A low, uneven bank is listed at each meter between the lanes, and only every other lane is surveyed.
# So half of the old points have thousands of new ones within reach, and all behind a bank.
awk -v long=$long 'BEGIN {
  print "x,y,z"
  for (lane = 1; lane < 20; lane++) for (x = 0; x <= long; x++)
    printf "%d,%.3f,0\n", lane % 2 ? x : long - x, 25 * lane + (x % 7 - 3) / 100
}' > dikes.csv
survey 0.75 0.03 2 > lanes.csv
quickly bank new.bps dikes.csv -o dikes.bps
quickly patch dikes.bps may.csv -o may.bps
quickly patch may.bps lanes.csv -o june.bps --replace 20
half=$((500 * long))
grep "^old points: $half retired, $((19 * (long - 1))) raised, $half left on the floor$" err
