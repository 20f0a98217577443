#!/bin/sh
set -e
# Checks every kind of report against going down the whole ranking, on real threads.

. test/support/setup.sh
take_machine
stet build bench/reports.stet -o "$work/reports"

for threads in 1 2 3 4 16; do
  echo "threads: $threads"
  STET_CORES=$threads "$work/reports" 1000000 --min-length 12 > "$work/$threads.txt"
  STET_CORES=$threads "$work/reports" 1000000 --min-length 12 --min-letters 15 \
    >> "$work/$threads.txt"
  cmp "$work/1.txt" "$work/$threads.txt"
done

# Each of thirteen shapes has twelve kinds of report, with and without a least number of letters.
test "$(wc -l < "$work/1.txt")" -eq 312

# The check takes quadratic time on some shapes, so these are smaller.
whole() { "$work/reports" "$@" --limit 1000000000 > /dev/null; }
whole 200000 --min-length 6
whole 200000 --min-length 6 --min-letters 6
whole 400000 --shape staircase --shape ladder --shape typos --shape twin_runs
whole 30000 --shape grazed_runs --shape buried_run --min-length 12
whole 400000 --shape staircase --shape ladder --min-letters 60
