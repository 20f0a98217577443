#!/bin/sh
set -e
# Checks that on 10 MB of each repetitive or hostile text, the counts of documents and the first
# three places for any kind of report take at most twice as long as indexing prose does. A busy
# machine can spoil a run, so each shape gets up to three.

. test/support/setup.sh
take_machine
stet build bench/reports.stet -o "$work/reports"

run_reports() {
  STET_CORES=4 timeout 120 "$work/reports" 10000000 --unchecked --details --min-length 20 \
    --limit 100000 --shape "$1" > /dev/null 2> "$work/times.txt"
}

is_quick() {
  for _ in 1 2 3; do
    run_reports "$1" || break
    taken=$(awk '{ print $6 }' "$work/times.txt")
    echo "$1: $taken ms, where indexing prose takes $prose ms"
    if [ "$taken" -le $((2 * prose)) ]; then return; fi
  done

  echo "$1 is too slow"
  return 1
}

run_reports words
prose=$(awk '{ print $2 }' "$work/times.txt")
for shape in run period fibonacci twin_runs grazed_runs staircase ladder buried_run; do
  is_quick $shape
done
