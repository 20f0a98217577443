#!/bin/sh
set -e
# Checks the answers on 20 MB of each shape of text, and that no shape is far slower than prose.
# The slowest takes about 4 times as long. The limit of 20 leaves room for a busy machine, since
# anything quadratic would take thousands of times as long.

work=$(mktemp -d)
trap 'rm -rf "$work"' EXIT
stet build bench/main.stet -o "$work/bench"

"$work/bench" 20 > /dev/null 2> "$work/times.txt" || { cat "$work/times.txt"; exit 1; }
cat "$work/times.txt"
awk '
  { total = $2 + $6 }
  $1 == "words:" { prose = total }
  total > slowest { slowest = total }
  END { exit !(NR == 13 && slowest <= 20 * prose) }
' "$work/times.txt"
