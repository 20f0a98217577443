#!/bin/sh
set -e
# Tests run parallel loops on one thread, so this runs an optimized build on real ones. Every run
# checks its arrays and reports exactly, and they must all print the same reports.

. test/support/setup.sh
take_machine
stet build bench/main.stet -o "$work/bench"

for threads in 1 2 3 4 16; do
  echo "threads: $threads"
  STET_CORES=$threads "$work/bench" 3 > "$work/$threads.txt"
  cmp "$work/1.txt" "$work/$threads.txt"
done
