#!/bin/sh
set -e
# Checks peak memory, which depends on the machine and needs GNU time. Run it from the project's
# folder.

. test/support/setup.sh
take_machine

peak_bytes() {
  /usr/bin/time -f %M -o "$work/peak.txt" "$@" > "$work/printed.txt" 2> /dev/null
  echo $(($(cat "$work/peak.txt") * 1024))
}

stet build demo/main.stet -o "$work/repeats"
head -c 20000000 /dev/zero > "$work/zeros"
printf 'to be or not to be' > "$work/a.txt"
peak=$(peak_bytes "$work/repeats" "$work/zeros" "$work/a.txt")
echo "the demo on 20 MB of zeros: $peak bytes"
test "$peak" -le 400000000
