#!/bin/sh
set -e
# Checks that no shape of text is much slower than prose, on 20 MB. The slowest takes about 1.5
# times as long on one thread, and 3 times on four.

. test/support/timing.sh
stet build bench/main.stet -o "$work/bench"

shapes_keep_up() {
  threads=$1 factor=$2
  echo "threads: $threads"
  measure env STET_CORES="$threads" "$work/bench" 20 --unchecked
  keep_best_times
  test "$(wc -l < "$work/printed.txt")" -eq 13 || exit 1
  for shape in $(cut -d : -f 1 "$work/printed.txt"); do
    takes_at_most $shape/total "$factor" "$(ms words/total)" || return
  done
}

retry 3 shapes_keep_up 1 2.5
retry 3 shapes_keep_up 4 5
