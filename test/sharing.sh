#!/bin/sh
set -e
# Checks that threads share the sorting. Nearly all of the work is in the first round for noise, in
# enormous groups for a run of one byte, and in smaller groups for a Fibonacci word.
#
# A run on four threads is compared with four runs at once on one thread each, which allows for cores
# that slow each other down. It's about 3 times as fast, and has to be twice as fast in one of five
# tries.

. test/support/setup.sh
if [ "$(nproc 2> /dev/null || getconf _NPROCESSORS_ONLN)" -lt 4 ]; then
  skip "it needs four cores"
fi

take_machine
stet build bench/main.stet -o "$work/bench"

ms_to_index() {
  STET_CORES=$2 "$work/bench" 20 --shape "$1" --unchecked 2>&1 > /dev/null | awk '{ print $2 }'
}

is_shared() {
  for _ in 1 2 3 4 5; do
    for _ in 1 2 3; do ms_to_index "$1" 1 > /dev/null & done
    alone=$(ms_to_index "$1" 1)
    wait
    together=$(ms_to_index "$1" 4)
    echo "$1: $alone ms on one thread, and $together ms on four"
    if [ $((2 * together)) -le "$alone" ]; then return; fi
  done

  return 1
}

for shape in noise run fibonacci; do is_shared $shape; done
