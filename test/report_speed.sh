#!/bin/sh
set -e
# Checks that on 100 MB of lifelike text, no report of 1,000 repeats of 40 bytes or more takes
# longer than indexing did. The slowest takes under half as long. Any arguments go to the reports.

. test/support/timing.sh
stet build bench/reports.stet -o "$work/reports"

every_report_keeps_up() {
  measure "$work/reports" 100000000 --unchecked --shape "$@"
  takes_at_most "$1/report" 1 "$(ms "$1/index")"
}

for shape in source_tree logs genomes; do retry 3 every_report_keeps_up $shape "$@"; done
