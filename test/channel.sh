#!/bin/sh
# Dikes along a channel of 2 km by 10 m that's been surveyed on a grid. Each crosses thousands of
# edges, and has to be marked within 10 seconds by the real build.
set -eu
. "$(dirname "$0")/helpers.sh"
cpu_seconds=20

# Makes floor.bps, with so many points to the meter from one y to another.
survey_grid() {
  awk -v per="$1" -v south="$2" -v north="$3" 'BEGIN {
    print "x,y,z"
    for (x = 1; x < 2000 * per; x++) for (y = south * per; y <= north * per; y++)
      printf "%.1f,%.1f,0\n", x / per, y / per
  }' > floor.csv
  quickly patch new.bps floor.csv -o floor.bps
}

# On a 1 m grid: by a row, between two, and across them all.
new_rectangle 2000 10 1
survey_grid 1 1 9
mark_dikes 1 "0,5 2000,5.301" "2000,5 0,5.301" "0,5.5 2000,5.5" "0,0.5 2000,9.301" "2000,9.301 0,0.5"

# On a 10 cm grid: between two rows, from one to the next, and over two.
new_rectangle 2000 10 2
survey_grid 10 3 7
mark_dikes 2 "0,5.01 2000,5.09" "0,5 2000,5.1" "2000,4.99 0,5.113"
