#!/bin/sh
set -e
# Checks the arrays and reports on 20 MB of each shape of text.

. test/support/setup.sh
share_machine
stet build bench/main.stet -o "$work/bench"

"$work/bench" 20 > "$work/reports.txt"
test "$(wc -l < "$work/reports.txt")" -eq 13
