#!/bin/sh
set -e
# Checks what reports list on 20 MB of runs, which is too much for the slow check in reports.sh.

. test/support/setup.sh
take_machine
export STET_CORES=4
stet build bench/reports.stet -o "$work/reports"
stet build bench/listing.stet -o "$work/listing"
cd "$work"

distinct_in_a_run() {
  ./reports 20000000 --only-distinct --unchecked --shape run "$@" > listed.txt
}

distinct_in_a_run
diff - listed.txt <<'END'
run, distinct longest in 1 or more: 1 listed, first 19999999 bytes, 2 times in 1
run, distinct most_repeated in 1 or more: 1 listed, first 40 bytes, 19999961 times in 1
run, distinct most_widespread in 1 or more: 1 listed, first 40 bytes, 19999961 times in 1
run, distinct longest in 2 or more: none
run, distinct most_repeated in 2 or more: none
run, distinct most_widespread in 2 or more: none
END

# Reading each of these repeats to count its letters would take hours.
distinct_in_a_run --min-letters 10000000
diff - listed.txt <<'END'
run, distinct longest in 1 or more: 1 listed, first 19999999 bytes, 2 times in 1
run, distinct most_repeated in 1 or more: 1 listed, first 10000000 bytes, 10000001 times in 1
run, distinct most_widespread in 1 or more: 1 listed, first 10000000 bytes, 10000001 times in 1
run, distinct longest in 2 or more: none
run, distinct most_repeated in 2 or more: none
run, distinct most_widespread in 2 or more: none
END

# Each of 64 documents is a run of its own byte, from "@" on. slow/memory.sh measures this report.
./listing even_runs 20000000 most_repeated --limit 300000 > listed.txt
test "$(wc -l < listed.txt)" -eq 300000
test "$(head -n 1 listed.txt)" = "1 312500 1 64"
test "$(tail -n 1 listed.txt)" = "4688 307813 1 95"
