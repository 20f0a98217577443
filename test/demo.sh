#!/bin/sh
set -e
# Runs the demo on two small files.

. test/support/setup.sh
share_machine
stet build demo/main.stet -o "$work/repeats"
cd "$work"

printf 'to be or not to be' > a.txt
printf 'let it be' > b.txt
./repeats a.txt b.txt -n 1 --min-length 3 > actual.txt
diff - actual.txt <<'END'
Longest repeats:
  5 bytes, 2 times: "to be"
    at a.txt:0, a.txt:13
Most repeated:
  3 bytes, 3 times: " be"
    at a.txt:2, a.txt:15, b.txt:6
END

status=0
./repeats missing.txt 2> error.txt || status=$?
test "$status" = 1
grep -q missing.txt error.txt
