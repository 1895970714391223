#!/bin/sh
# Tests that the work doesn't grow much faster than the input. Each command takes a few seconds at
# most, so the limit leaves room for a far slower machine.
set -eu
. "$(dirname "$0")/helpers.sh"
cpu_seconds=20

# A pond of so many corners, which lie alternately at two distances from the origin.
outline() {
  awk -v corners="$1" -v near="$2" -v far="$3" 'BEGIN {
    print "x,y,z"
    for (i = 0; i < corners; i++) {
      angle = 6.283185307 * i / corners
      radius = i % 2 ? near : far
      printf "%.3f,%.3f,1\n", radius * cos(angle), radius * sin(angle)
    }
  }'
}

# A level floor, with a point at each whole meter from one corner to the other.
grid() {
  awk -v west="$1" -v south="$2" -v east="$3" -v north="$4" 'BEGIN {
    print "x,y,z"
    for (x = west; x <= east; x++) for (y = south; y <= north; y++) printf "%d,%d,0\n", x, y
  }'
}

# A survey that also takes in the ground around the pond, patched into an empty one and a full one.
grid -350 -350 350 350 > wide.csv
for shape in "4 300 300" "40 100 300" "1000 295 300" "8000 200 200"; do
  outline $shape > outline.csv
  quickly new outline.csv -o new.bps
  quickly patch new.bps wide.csv -o first.bps --skip-outside
  counts=$(tail -1 err | awk '{ print "0 added,", $2 + $4, "remeasured,", $6, "skipped" }')
  quickly patch first.bps wide.csv -o second.bps --skip-outside
  grep "^points: $counts" err
done
grep '^points: 0 added, 125717 remeasured, 365684 skipped' err
