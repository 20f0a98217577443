#!/bin/sh
set -e
# Checks that on a log with a hole, no report of 1,000 repeats of 40 bytes or more takes longer than
# indexing did, on four threads. One that isn't distinct gets two thirds of that, and takes about
# one third.

. test/support/timing.sh
export STET_CORES=4
stet build bench/listing.stet -o "$work/listing"
stet build bench/reports.stet -o "$work/reports"

one_report_keeps_up() {
  measure "$work/listing" holed_log 100000000 "$1" --min-length 40
  takes_at_most holed_log/report 2/3 "$(ms holed_log/index)"
}

retry 3 one_report_keeps_up most_widespread
retry 3 one_report_keeps_up most_repeated
head -n 2 "$work/printed.txt" > "$work/first.txt"
diff - "$work/first.txt" <<'END'
40 79999961 1 0
41 79999960 1 0
END

every_report_keeps_up() {
  measure "$work/reports" 20000000 --unchecked --min-length 40 --shape "$1"
  indexing=$(ms "$1/index")
  takes_at_most "$1/report/plain" 2/3 "$indexing" &&
    takes_at_most "$1/report/distinct" 1 "$indexing"
}

# The hole may come first or last in the text and in byte order, and may have a pattern or be the
# whole text.
for shape in holed_log erased_log striped_log run; do retry 3 every_report_keeps_up $shape; done
