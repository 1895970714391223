# What the timing scripts share. It has no #! line, so it isn't run as a test. Scripts get a build
# that's over twice as slow as the real one, and their limits allow for that.

# Runs the program with what it prints in the files out and err. Stops the script if it fails, or
# takes more than $cpu_seconds, which the script sets.
quickly() {
  if ! (ulimit -t "$cpu_seconds" && "$PROGRAM" "$@" > out 2> err); then
    echo "$*: too slow, or failed: $(tail -1 err)"
    exit 1
  fi
}

# Makes new.bps, an empty pond that runs so many meters east and north, with its rim at this height.
new_rectangle() {
  printf 'x,y,z\n0,0,%s\n%s,0,%s\n%s,%s,%s\n0,%s,%s\n' $3 $1 $3 $1 $2 $3 $2 $3 > outline.csv
  quickly new outline.csv -o new.bps
}

# Marks a dike of this height on floor.bps for each pair of ends, such as "0,5 2000,5.1". Each has
# to come out as one edge.
mark_dikes() {
  height=$1
  shift
  for ends in "$@"; do
    printf "x,y,z\n%s,$height\n%s,$height\n" $ends > dike.csv
    quickly bank floor.bps dike.csv -o dike.bps
    grep ' 1 inner bank edge,' err
  done
}
