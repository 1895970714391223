#!/bin/sh
# Reshoots a million stakes with up to 2 cm of error each way, in no useful order. Snapping has to save
# the same file as a survey of the exact spots. slow/snap.sh also compares how long the two take.
set -eu
. "$(dirname "$0")/helpers.sh"
cpu_seconds=60

# Stakes every half meter, at one height, with so many millimeters of error.
survey() {
  awk -v z="$1" -v error="$2" 'BEGIN {
    print "x,y,z"
    for (i = 0; i < 1000000; i++) {
      stake = i * 618033 % 1000000
      x = 250 + 500 * int(stake / 1000) + error * (i % 41 - 20) / 20
      y = 250 + 500 * (stake % 1000) + error * (i % 2 ? 1 : -1)
      printf "%.3f,%.3f,%s\n", x / 1000, y / 1000, z
    }
  }'
}

survey 0 0 > may.csv
survey 0.03 0 > exact.csv
survey 0.03 20 > june.csv
new_rectangle 500 500 2
quickly patch new.bps may.csv -o may.bps
quickly patch may.bps exact.csv -o exact.bps
quickly patch may.bps june.csv -o june.bps --snap 1
grep '^points: 0 added, 1000000 remeasured, 0 skipped$' err
grep '^shots: 1000000 snapped$' err
cmp exact.bps june.bps
