#!/bin/sh
set -e
# Checks that on millions of tiny documents, a report takes at most twice as long as indexing did,
# on four threads.

. test/support/timing.sh
export STET_CORES=4
stet build bench/listing.stet -o "$work/listing"
stet build bench/reports.stet -o "$work/reports"

one_report_keeps_up() {
  measure "$work/listing" "$@" --limit 10
  takes_at_most "$1/report" 2 "$(ms "$1/index")"
}

# That's the list ten times over, and its most widespread are the letters a to j.
retry 5 one_report_keeps_up four_letter_words 18279040 most_widespread
for letter in $(seq 97 106); do echo "1 703040 663510 $letter"; done | diff - "$work/printed.txt"

retry 5 one_report_keeps_up word_list 20000000 most_widespread
retry 5 one_report_keeps_up word_list 20000000 most_repeated --min-documents 2

every_report_keeps_up() {
  measure "$work/reports" 20000000 --unchecked --min-length 1 --shape "$1"
  takes_at_most "$1/report" 2 "$(ms "$1/index")"
}

# These have documents of several sizes and alphabets.
for shape in word_list single_letters tally_marks tiny_documents source_lines; do
  retry 5 every_report_keeps_up $shape
done
