#!/bin/sh
set -e
# Checks that no shape of text is much slower than prose, on 20 MB. The slowest takes about 1.5
# times as long on one thread, and 3 times on four. A busy machine can spoil a run, so each shape's
# best of up to three counts.

. test/support/setup.sh
take_machine
stet build bench/main.stet -o "$work/bench"

is_within() {
  threads=$1 limit=$2
  for _ in 1 2 3; do
    STET_CORES=$threads "$work/bench" 20 --unchecked > /dev/null 2>> "$work/$threads.txt"
    awk -v threads="$threads" -v limit="$limit" '
      !($1 in best) || $2 + $6 < best[$1] { best[$1] = $2 + $6 }
      END {
        slowest = "words:"
        for (shape in best) if (best[shape] > best[slowest]) slowest = shape
        ratio = best[slowest] / best["words:"]
        printf "%s %.1f times as long as prose, with STET_CORES=%d\n", slowest, ratio, threads
        exit !(NR % 13 == 0 && ratio <= limit)
      }
    ' "$work/$threads.txt" && return
  done

  return 1
}

is_within 1 2.5
is_within 4 5
