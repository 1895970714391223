#!/bin/sh
# Dense points in exactly straight rows make long, thin triangles, and points with thousands of
# neighbors. Each run has to take at most 10 seconds with the real build.
set -eu
. "$(dirname "$0")/helpers.sh"
cpu_seconds=20

# Six transects with a point every centimeter replace a 100 m grid, in a pond of 1,000 by 500 m.
new_rectangle 1000 500 2
awk 'BEGIN {
  print "x,y,z"
  for (x = 50; x < 1000; x += 100) for (y = 50; y < 500; y += 100) printf "%d,%d,0\n", x, y
}' > sparse.csv
quickly patch new.bps sparse.csv -o sparse.bps
awk 'BEGIN {
  print "x,y,z"
  split("10 100 200 300 400 490", ys)
  for (row = 1; row <= 6; row++) for (x = 100; x < 99900; x++) printf "%.2f,%d,0.1\n", x / 100, ys[row]
}' > transects.csv
quickly patch sparse.bps transects.csv -o replaced.bps --replace 100
grep '^old points: 50 retired, 0 raised, 0 left on the floor$' err

# Two transects of 50,000 points in that pond. Each is given as an awk formula for its y at x.
transects() {
  awk "BEGIN {
    print \"x,y,z\"
    for (i = 1; i <= 50000; i++) {
      x = 10 + i * 0.0196
      printf \"%.3f,%.3f,0.1\n%.3f,%.3f,0.1\n\", x, $1, x, $2
    }
  }"
}

# Whatever their shape, a dike can run between them either way, level or slanted.
for shape in "210 260" "234.9 235.2" "230 300-x/20" "200+x/40 270-x/40" "225+i%2/1000 245+i%7/1000" \
  "230-int(x/100) 240+int(x/70)" "230 260-(x-500)^2/20000" "230 240+(x-500)^2/20000"; do
  transects $shape > transects.csv
  quickly patch new.bps transects.csv -o floor.bps
  mark_dikes 2 "0,235 1000,235" "1000,235.11 0,234.99"
done

# If they're far apart, each of a few old points between them has many thousands of neighbors.
printf 'x,y,z\n150,235,0\n500,250,0\n850,290,0\n' > few.csv
quickly patch new.bps few.csv -o few.bps
for shape in "10 490" "10 490-x/20" "10+x/19.6 490-x/19.6" "10+int(x/300) 490-int(x/400)" \
  "10 490-(x-500)^2/20000" "10 470+(x-500)^2/20000"; do
  transects $shape > transects.csv
  quickly patch few.bps transects.csv -o replaced.bps --replace 300
  grep '^old points: 3 retired, 0 raised, 0 left on the floor$' err
done
