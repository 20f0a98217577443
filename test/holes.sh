#!/bin/sh
set -e
# Checks that on a log with a hole, no report of 1,000 repeats of 40 bytes or more takes longer than
# indexing did, on four threads. One that isn't distinct gets two thirds of that, and takes about
# one third. A busy machine can spoil a run, so each gets up to three.

. test/support/setup.sh
take_machine
export STET_CORES=4

# The first six of a list of times are those of the reports that aren't distinct.
is_quick() {
  for _ in 1 2 3; do
    "$@" --min-length 40 > "$work/printed.txt" 2> "$work/times.txt" || return 1
    cat "$work/times.txt"
    tr -d '[],' < "$work/times.txt" | awk '
      {
        is_quick = $6 <= $2 && (NF > 9 || 3 * $6 <= 2 * $2)
        for (at = 12; at < 18; at++) if (3 * $at > 2 * $2) is_quick = 0
      }
      END { exit !is_quick }
    ' && return
  done

  return 1
}

stet build bench/listing.stet -o "$work/listing"
is_quick "$work/listing" holed_log 100000000 most_widespread
is_quick "$work/listing" holed_log 100000000 most_repeated
head -n 2 "$work/printed.txt" > "$work/first.txt"
diff - "$work/first.txt" <<'END'
40 79999961 1 0
41 79999960 1 0
END

# Every kind of report. The hole may come first or last in the text and in byte order, and may have
# a pattern or be the whole text.
stet build bench/reports.stet -o "$work/reports"
for shape in holed_log erased_log striped_log run; do
  is_quick "$work/reports" 20000000 --unchecked --shape $shape
done
