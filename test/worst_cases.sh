#!/bin/sh
set -e
# Checks the answers on 20 MB of each worst case, and how many times as long as prose it takes on
# four threads. A busy machine can spoil a run, so each gets up to three.

. test/support/setup.sh
take_machine
stet build bench/main.stet -o "$work/bench"

ms_taken() {
  STET_CORES=4 "$work/bench" 20 --shape "$@" > /dev/null 2> "$work/times.txt" || {
    cat "$work/times.txt" >&2
    return 1
  }

  awk '{ print $2 + $6 }' "$work/times.txt"
}

is_within() {
  shape=$1 limit=$2
  for _ in 1 2 3; do
    prose=$(ms_taken words --unchecked)
    taken=$(ms_taken "$shape")
    echo "$shape: $taken ms, where prose takes $prose ms"
    if [ "$taken" -le $((limit * prose)) ]; then return; fi
  done

  return 1
}

is_within crafted 3

# In these, the long repeats are made of short ones. They take about 5 and 6 times as long.
is_within typos 8
is_within twin_runs 9
