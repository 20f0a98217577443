#!/bin/sh
set -e
# Checks that on 20 MB of each repetitive or hostile text, no distinct report with no limit takes
# more than 6 times as long as indexing prose does, on four threads. The slowest takes about 3 times
# as long. Any arguments go to the reports.

. test/support/timing.sh
export STET_CORES=4
stet build bench/reports.stet -o "$work/reports"

# A shape has to pass in one try, and is left out of the later ones.
shapes="run period fibonacci revisions typos twin_runs grazed_runs staircase ladder buried_run"
whole_reports_keep_up() {
  measure "$work/reports" 20000000 --only-distinct --unchecked --limit 1000000000 \
    --min-length 30 $(printf ' --shape %s' words $shapes) "$@"
  too_slow=
  for shape in $shapes; do
    takes_at_most $shape/report 6 "$(ms words/index)" || too_slow="$too_slow $shape"
  done

  shapes=$too_slow
  test -z "$too_slow"
}

retry 3 whole_reports_keep_up "$@"
