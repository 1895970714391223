#!/bin/sh
# Dense points in exactly straight rows make long, thin triangles, and points with thousands of
# neighbors. The owner allows 10 seconds for each run, and scripts get a build that's over twice as
# slow as the real one.
set -eu

quickly() {
  if ! (ulimit -t 20 && "$PROGRAM" "$@" > out 2> err); then
    echo "$*: too slow, or failed: $(tail -1 err)"
    exit 1
  fi
}

# A dike between two rows of a 10 cm grid, along a channel of 2 km.
printf 'x,y,z\n0,0,2\n2000,0,2\n2000,10,2\n0,10,2\n' > outline.csv
awk 'BEGIN {
  print "x,y,z"
  for (x = 1; x < 20000; x++) for (y = 30; y <= 70; y++) printf "%.1f,%.1f,0\n", x / 10, y / 10
}' > grid.csv
printf 'x,y,z\n0,5.01,2\n2000,5.09,2\n' > dike.csv
quickly new outline.csv -o new.bps
quickly patch new.bps grid.csv -o grid.bps
quickly bank grid.bps dike.csv -o dike.bps
grep ' 1 inner bank edge,' err
