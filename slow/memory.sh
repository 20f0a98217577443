#!/bin/sh
set -e
# Checks peak memory, which depends on the machine and needs GNU time. Run it from the project's
# folder.

. test/support/setup.sh
take_machine

peak_bytes() {
  /usr/bin/time -f %M -o "$work/peak.txt" "$@" > "$work/printed.txt" 2> /dev/null
  echo $(($(cat "$work/peak.txt") * 1024))
}

stet build demo/main.stet -o "$work/repeats"
head -c 20000000 /dev/zero > "$work/zeros"
printf 'to be or not to be' > "$work/a.txt"
peak=$(peak_bytes "$work/repeats" "$work/zeros" "$work/a.txt")
echo "the demo on 20 MB of zeros: $peak bytes"
test "$peak" -le 400000000

# A report may peak as high as at a limit of 1,000, plus 200 bytes for each repeat that it lists.
stet build bench/listing.stet -o "$work/listing"
is_small() {
  limit=$1
  shift
  small=$(peak_bytes "$work/listing" "$@" --only-size --limit 1000)
  large=$(peak_bytes "$work/listing" "$@" --only-size --limit "$limit")
  listed=$(cat "$work/printed.txt")
  echo "$*: $small bytes at a limit of 1000, and $large for $listed repeats"
  test "$large" -le $((small + 200 * listed))
}

is_small 300000 even_runs 20000000 most_repeated

# These texts have repeats in every part of the array, or in a few long runs.
for shape in even_runs ladder holed_log source_lines word_list genomes; do
  for report in longest most_repeated most_widespread; do
    for limit in 100000 900000; do
      is_small $limit $shape 20000000 $report
    done
  done
done
