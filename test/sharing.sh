#!/bin/sh
set -e
# Checks that threads share the sorting. Nearly all of the work is in the first round for noise, in
# enormous groups for a run of one byte, and in smaller groups for a Fibonacci word.
#
# A run on four threads is compared with four runs at once on one thread each, which allows for cores
# that slow each other down. It's about 3 times as fast, and has to be twice as fast in one of five
# tries.

. test/support/timing.sh
if [ "$(nproc 2> /dev/null || getconf _NPROCESSORS_ONLN)" -lt 4 ]; then
  skip "it needs four cores"
fi

stet build bench/main.stet -o "$work/bench"

index_on() { STET_CORES=$1 "$work/bench" 20 --unchecked --shape "$2"; }

threads_share() {
  for _ in 1 2 3; do index_on 1 "$1" > /dev/null 2>&1 & done
  measure index_on 1 "$1"
  on_one_thread=$(ms "$1/index")
  wait

  measure index_on 4 "$1"
  takes_at_most "$1/index" 1/2 "$on_one_thread"
}

for shape in noise run fibonacci; do retry 5 threads_share $shape; done
