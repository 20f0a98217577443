#!/bin/sh
set -e
# Runs the demo on small files.

. test/support/setup.sh
share_machine
stet build demo/main.stet -o "$work/repeats"
cd "$work"

printf 'to be or not to be' > a.txt
printf 'let it be' > b.txt
./repeats a.txt b.txt -n 1 --min-length 3 > actual.txt
diff - actual.txt <<'END'
Longest repeats:
  5 bytes, 2 times in 1 document: "to be"
    at a.txt:0, a.txt:13
Most repeated:
  3 bytes, 3 times in 2 documents: " be"
    at a.txt:2, a.txt:15, b.txt:6
Most widespread:
  3 bytes, 3 times in 2 documents: " be"
    at a.txt:2, a.txt:15, b.txt:6
END

# Each report would also list "xy" without --min-documents, and "ab" or "abc" without --distinct.
printf 'abc1xy2xy3xy4xy5ab' > c.txt
printf 'abc' > d.txt
./repeats c.txt d.txt --min-length 2 --distinct --min-documents 2 > actual.txt
diff - actual.txt <<'END'
Longest repeats:
  3 bytes, 2 times in 2 documents: "abc"
    at c.txt:0, d.txt:0
Most repeated:
  2 bytes, 3 times in 2 documents: "ab"
    at c.txt:0, c.txt:16, d.txt:0
Most widespread:
  2 bytes, 3 times in 2 documents: "ab"
    at c.txt:0, c.txt:16, d.txt:0
END

# Each report would list dashes first without --min-letters.
printf '%s' '---1---2---3ab4ab' > e.txt
./repeats e.txt -n 1 --min-length 2 --min-letters 1 > actual.txt
diff - actual.txt <<'END'
Longest repeats:
  2 bytes, 2 times in 1 document: "ab"
    at e.txt:12, e.txt:15
Most repeated:
  2 bytes, 2 times in 1 document: "ab"
    at e.txt:12, e.txt:15
Most widespread:
  2 bytes, 2 times in 1 document: "ab"
    at e.txt:12, e.txt:15
END

# By default, it leaves nothing out.
test "$(./repeats e.txt -n 1 --min-length 2 | grep -c '"--')" = 3

printf 'a\\n\r\n\000\377\303\251' | tee f.txt > g.txt
./repeats f.txt g.txt --min-length 9 > actual.txt
diff - actual.txt <<'END'
Longest repeats:
  9 bytes, 2 times in 2 documents: "a\\n\r\n\x00\xffé"
    at f.txt:0, g.txt:0
Most repeated:
  9 bytes, 2 times in 2 documents: "a\\n\r\n\x00\xffé"
    at f.txt:0, g.txt:0
Most widespread:
  9 bytes, 2 times in 2 documents: "a\\n\r\n\x00\xffé"
    at f.txt:0, g.txt:0
END

status=0
./repeats missing.txt 2> error.txt || status=$?
test "$status" = 1
grep -q missing.txt error.txt
