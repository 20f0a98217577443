#!/bin/sh
set -e
# Checks that on a log with a hole, no report of 1,000 repeats of 40 bytes or more takes longer than
# indexing it did, or than indexing an ordinary log of that size does. A busy machine can spoil a
# run, so each gets up to three.

. test/support/setup.sh
take_machine
stet build bench/listing.stet -o "$work/listing"

ms_to_index_logs() {
  "$work/listing" logs "$1" longest --limit 0 2>&1 | awk '{ print $2 }'
}

is_quick() {
  for _ in 1 2 3; do
    "$@" --min-length 40 > "$work/printed.txt" 2> "$work/times.txt" || return 1
    echo "$(cat "$work/times.txt"), where indexing ordinary logs takes $ordinary ms"
    awk -v ordinary="$ordinary" '
      { is_quick = $6 <= $2 && $6 <= ordinary }
      END { exit !is_quick }
    ' "$work/times.txt" && return
  done

  return 1
}

ordinary=$(ms_to_index_logs 100000000)
is_quick "$work/listing" holed_log 100000000 most_widespread
is_quick "$work/listing" holed_log 100000000 most_repeated
head -n 2 "$work/printed.txt" > "$work/first.txt"
diff - "$work/first.txt" <<'END'
40 79999961 1 0
41 79999960 1 0
END

# Every kind of report. The hole may come first or last in the text and in byte order, and may have a
# pattern or be the whole text.
stet build bench/reports.stet -o "$work/reports"
ordinary=$(ms_to_index_logs 30000000)
for shape in holed_log erased_log striped_log run; do
  is_quick "$work/reports" 30000000 --unchecked --shape $shape
done
