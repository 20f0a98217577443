#!/bin/sh
set -e
# Checks the distinct reports on 20 MB of one byte. Then it checks that on 20 MB of each repetitive
# or hostile text, no distinct report with no limit takes more than 6 times as long as indexing prose
# does, on four threads. The slowest takes about 3 times as long, and each gets up to three tries.

. test/support/setup.sh
take_machine
stet build bench/reports.stet -o "$work/reports"

distinct() {
  STET_CORES=4 "$work/reports" 20000000 --only-distinct --unchecked --shape "$@"
}

distinct run > "$work/run.txt"
diff - "$work/run.txt" <<'END'
run, distinct longest in 1 or more: 1 listed, first 19999999 bytes, 2 times in 1
run, distinct most_repeated in 1 or more: 1 listed, first 40 bytes, 19999961 times in 1
run, distinct most_widespread in 1 or more: 1 listed, first 40 bytes, 19999961 times in 1
run, distinct longest in 2 or more: none
run, distinct most_repeated in 2 or more: none
run, distinct most_widespread in 2 or more: none
END

is_quick() {
  for _ in 1 2 3; do
    distinct words --shape "$1" --limit 1000000000 > /dev/null 2> "$work/times.txt" || return 1
    cat "$work/times.txt"
    awk 'NR == 1 { prose = $2 } NR == 2 { is_quick = $6 <= 6 * prose } END { exit !is_quick }' \
      "$work/times.txt" && return
  done

  return 1
}

for shape in run period fibonacci revisions typos twin_runs grazed_runs staircase; do
  is_quick $shape
done
