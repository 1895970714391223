#!/bin/sh
# A million points over a million old ones, in a pond of 1,000 by 500 m. Each run has to take at most
# 30 seconds. Start this from the project's top.
set -eu

stet build -o tmp/brine
top=$PWD
folder=$(mktemp -d)
trap 'rm -r "$folder"' EXIT
cd "$folder"
PROGRAM=$top/tmp/brine sh "$top/test/replace.sh" 1000
