#!/bin/sh
# Patches a quarter of a million points into a square kilometer, in UTM coordinates, and then
# measures them all again after 5 cm of salt. The floor is a plane, so the volumes are known.
set -eu

survey() {
  awk -v salt="$1" 'BEGIN {
    print "x,y,z"
    for (x = 0; x <= 1000; x += 2) for (y = 0; y <= 1000; y += 2)
      printf "%d,%d,%.3f\n", 560000 + x, 7400000 + y, 2300 + salt + x / 1000
  }'
}

printf 'x,y,z\n560000,7400000,0\n561000,7400000,0\n561000,7401000,0\n560000,7401000,0\n' > outline.csv
survey 0 > may.csv
survey 0.05 > june.csv
"$PROGRAM" new outline.csv -o new.bps
"$PROGRAM" patch new.bps may.csv -o may.bps --step 0.001 --to 2302 > may.out
"$PROGRAM" patch may.bps june.csv -o june.bps --to 2302 > june.out

grep '^2300.500,125000.000,500000.000,1,' may.out
grep '^2302.000,1500000.000,1000000.000,1,' may.out
grep '^2302.000,1450000.000,1000000.000,1,' june.out
"$PROGRAM" check june.bps | grep '^ok: 251,001 points, 500,000 triangles, 2,000 rim edges'

# A line of 1,000 points, 1 m above that floor. It passes 3 cm from each of a row's inner points.
awk 'BEGIN {
  print "x,y,z"
  for (x = 0.5; x < 1000; x++) printf "%.1f,7400500.03,%.3f\n", 560000 + x, 2301.05 + (x - 0.5) / 1000
}' > dike.csv
"$PROGRAM" bank june.bps dike.csv -o dike.bps 2> dike.err
[ "$(grep -c '^note: old point (.* 7400500.000) is 1.000 m below the new bank$' dike.err)" = 10 ]
grep '^note: 489 more old points disagree with the new bank$' dike.err
