#!/bin/sh
set -e
# Checks the distinct reports on 20 MB of one byte. Then it checks that on 20 MB of each repetitive
# or hostile text, no distinct report with no limit takes more than 6 times as long as indexing
# prose does, on four threads. The slowest takes about 3 times as long. Any arguments go to the
# reports that are timed.

. test/support/timing.sh
export STET_CORES=4
stet build bench/reports.stet -o "$work/reports"

measure_distinct() { measure "$work/reports" 20000000 --only-distinct --unchecked "$@"; }

measure_distinct --shape run
diff - "$work/printed.txt" <<'END'
run, distinct longest in 1 or more: 1 listed, first 19999999 bytes, 2 times in 1
run, distinct most_repeated in 1 or more: 1 listed, first 40 bytes, 19999961 times in 1
run, distinct most_widespread in 1 or more: 1 listed, first 40 bytes, 19999961 times in 1
run, distinct longest in 2 or more: none
run, distinct most_repeated in 2 or more: none
run, distinct most_widespread in 2 or more: none
END

# Reading each of these repeats to count its letters would take hours.
measure_distinct --shape run --min-letters 10000000
diff - "$work/printed.txt" <<'END'
run, distinct longest in 1 or more: 1 listed, first 19999999 bytes, 2 times in 1
run, distinct most_repeated in 1 or more: 1 listed, first 10000000 bytes, 10000001 times in 1
run, distinct most_widespread in 1 or more: 1 listed, first 10000000 bytes, 10000001 times in 1
run, distinct longest in 2 or more: none
run, distinct most_repeated in 2 or more: none
run, distinct most_widespread in 2 or more: none
END

# A shape has to pass in one try, and is left out of the later ones.
shapes="run period fibonacci revisions typos twin_runs grazed_runs staircase ladder buried_run"
whole_reports_keep_up() {
  measure_distinct --limit 1000000000 --min-length 30 $(printf ' --shape %s' words $shapes) "$@"
  too_slow=
  for shape in $shapes; do
    takes_at_most $shape/report 6 "$(ms words/index)" || too_slow="$too_slow $shape"
  done

  shapes=$too_slow
  test -z "$too_slow"
}

retry 3 whole_reports_keep_up "$@"
