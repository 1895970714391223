#!/bin/sh
# A million shots over a million old points have to take less than twice as long with --snap as
# without it. Start this from the project's top, on a quiet machine.
set -eu

stet build -o tmp/brine
top=$PWD
folder=$(mktemp -d)
trap 'rm -r "$folder"' EXIT
cd "$folder"
PROGRAM=$top/tmp/brine sh "$top/test/snap.sh"

milliseconds() {
  start=$(date +%s%N)
  "$top/tmp/brine" patch may.bps "$@" -o timed.bps > out 2> err || { cat err >&2; exit 1; }
  echo $((($(date +%s%N) - start) / 1000000))
}

# Exact shots are the harder case, since a plain patch has nothing to insert.
for survey in exact.csv june.csv; do
  plain=$(milliseconds $survey)
  for distance in 0.05 1; do
    snapped=$(milliseconds $survey --snap $distance)
    echo "$survey: $plain ms, and $snapped ms with --snap $distance"
    [ "$snapped" -lt $((2 * plain)) ]
  done
done
