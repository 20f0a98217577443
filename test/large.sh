#!/bin/sh
set -e
# Checks the arrays and reports on 20 MB of each shape of text.

. test/support/setup.sh
share_machine
stet build bench/main.stet -o "$work/bench"

"$work/bench" 20 > "$work/reports.txt"
test "$(wc -l < "$work/reports.txt")" -eq 13

# Each of 64 documents is a run of its own byte, from "@" on. slow/memory.sh measures this report.
stet build bench/listing.stet -o "$work/listing"
"$work/listing" even_runs 20000000 most_repeated --limit 300000 > "$work/listed.txt"
test "$(wc -l < "$work/listed.txt")" -eq 300000
test "$(head -n 1 "$work/listed.txt")" = "1 312500 1 64"
test "$(tail -n 1 "$work/listed.txt")" = "4688 307813 1 95"
