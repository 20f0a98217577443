#!/bin/sh
set -e
# Checks that on 10 MB of each repetitive or hostile text, the counts of documents and the first
# three places for any kind of report take at most twice as long as indexing prose does.

. test/support/timing.sh
export STET_CORES=4
stet build bench/reports.stet -o "$work/reports"

measure_details() {
  measure timeout 120 "$work/reports" 10000000 --unchecked --details --min-length 20 \
    --limit 100000 --shape "$1"
}

measure_details words
indexing_prose=$(ms words/index)

details_keep_up() {
  measure_details "$1"
  takes_at_most "$1/details" 2 "$indexing_prose"
}

for shape in run period fibonacci twin_runs grazed_runs staircase ladder buried_run; do
  retry 3 details_keep_up $shape
done
