#!/bin/sh
set -e
# Checks that on millions of tiny documents, a report takes at most twice as long as indexing did,
# on four threads. A busy machine can spoil a run, so each gets up to five.

. test/support/setup.sh
take_machine
export STET_CORES=4
stet build bench/listing.stet -o "$work/listing"

is_quick() {
  for _ in 1 2 3 4 5; do
    "$@" > "$work/printed.txt" 2> "$work/times.txt" || return 1
    cat "$work/times.txt"
    awk '{ is_quick = $6 <= 2 * $2 } END { exit !is_quick }' "$work/times.txt" && return
  done

  return 1
}

# That's the list ten times over, and its most widespread are the letters a to j.
is_quick "$work/listing" four_letter_words 18279040 most_widespread --limit 10
for letter in $(seq 97 106); do echo "1 703040 663510 $letter"; done | diff - "$work/printed.txt"

is_quick "$work/listing" word_list 20000000 most_widespread --limit 10
is_quick "$work/listing" word_list 20000000 most_repeated --limit 10 --min-documents 2

# Every kind of report, on documents of several sizes and alphabets.
stet build bench/reports.stet -o "$work/reports"
for shape in word_list single_letters tally_marks tiny_documents source_lines; do
  is_quick "$work/reports" 20000000 --unchecked --min-length 1 --shape $shape
done
