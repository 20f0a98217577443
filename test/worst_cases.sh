#!/bin/sh
set -e
# Checks the answers on 20 MB of each worst case, and how many times as long as prose it takes on
# four threads.

. test/support/timing.sh
export STET_CORES=4
stet build bench/main.stet -o "$work/bench"

shape_keeps_up() {
  shape=$1 factor=$2
  measure "$work/bench" 20 --shape words --unchecked
  prose=$(ms words/total)
  measure "$work/bench" 20 --shape "$shape"
  takes_at_most "$shape/total" "$factor" "$prose"
}

retry 3 shape_keeps_up crafted 3

# In these, the long repeats are made of short ones. They take about 5 and 6 times as long.
retry 3 shape_keeps_up typos 8
retry 3 shape_keeps_up twin_runs 9
