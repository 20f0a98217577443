#!/bin/sh
set -e
# Checks that on 100 MB of lifelike text, no report of 1,000 repeats of 40 bytes or more takes
# longer than indexing did. The slowest takes under half as long. A busy machine can spoil a run, so
# each shape gets up to three. Any arguments go to the reports.

. test/support/setup.sh
take_machine
stet build bench/reports.stet -o "$work/reports"

is_quick() {
  for _ in 1 2 3; do
    "$work/reports" 100000000 --unchecked "$@" > /dev/null 2> "$work/times.txt" || return 1
    cat "$work/times.txt"
    awk '{ is_quick = $6 <= $2 } END { exit !is_quick }' "$work/times.txt" && return
  done

  return 1
}

for shape in source_tree logs genomes; do is_quick --shape $shape "$@"; done
