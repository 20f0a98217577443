#!/bin/sh
set -e
# Checks the distinct reports on 20 MB of one byte. Then it checks that on 20 MB of each repetitive
# or hostile text, no distinct report with no limit takes more than 6 times as long as indexing
# prose does, on four threads. The slowest takes about 3 times as long. A busy machine can spoil a
# run, so each shape's best of up to three counts. Any arguments go to the reports that are timed.

. test/support/setup.sh
take_machine
stet build bench/reports.stet -o "$work/reports"

distinct() {
  STET_CORES=4 "$work/reports" 20000000 --only-distinct --unchecked --shape "$@"
}

distinct run > "$work/run.txt"
diff - "$work/run.txt" <<'END'
run, distinct longest in 1 or more: 1 listed, first 19999999 bytes, 2 times in 1
run, distinct most_repeated in 1 or more: 1 listed, first 40 bytes, 19999961 times in 1
run, distinct most_widespread in 1 or more: 1 listed, first 40 bytes, 19999961 times in 1
run, distinct longest in 2 or more: none
run, distinct most_repeated in 2 or more: none
run, distinct most_widespread in 2 or more: none
END

# Reading each of these repeats to count its letters would take hours.
distinct run --min-letters 10000000 > "$work/run.txt"
diff - "$work/run.txt" <<'END'
run, distinct longest in 1 or more: 1 listed, first 19999999 bytes, 2 times in 1
run, distinct most_repeated in 1 or more: 1 listed, first 10000000 bytes, 10000001 times in 1
run, distinct most_widespread in 1 or more: 1 listed, first 10000000 bytes, 10000001 times in 1
run, distinct longest in 2 or more: none
run, distinct most_repeated in 2 or more: none
run, distinct most_widespread in 2 or more: none
END

shapes="run period fibonacci revisions typos twin_runs grazed_runs staircase ladder buried_run"
for _ in 1 2 3; do
  distinct words $(printf ' --shape %s' $shapes) --limit 1000000000 --min-length 30 "$@" \
    > /dev/null 2>> "$work/times.txt" || break
  awk '
    $1 == "words:" { prose = $2; next }
    !($1 in best) || $6 / prose < best[$1] { best[$1] = $6 / prose }
    END {
      for (shape in best) {
        printf "%s %.1f times as long as indexing prose\n", shape, best[shape]
        if (best[shape] > 6) is_slow = 1
      }

      exit is_slow || NR % 11 != 0
    }
  ' "$work/times.txt" && exit
done

cat "$work/times.txt"
exit 1
