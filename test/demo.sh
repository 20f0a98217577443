#!/bin/sh
set -e
# Runs the demo on small files.

. test/support/setup.sh
share_machine
stet build demo/main.stet -o "$work/repeats"
cd "$work"

# Expects all three reports in actual.txt to have just these lines.
each_report_has() {
  for title in "Longest repeats" "Most repeated" "Most widespread"; do
    printf '%s\n' "$title:" "$@"
  done | diff - actual.txt
}

# Expects the demo to exit with a status, and to print nothing on standard output.
exits_with() {
  expected=$1 status=0
  shift
  ./repeats "$@" > actual.txt 2> error.txt || status=$?
  test "$status" = "$expected"
  test ! -s actual.txt
}

printf 'to be or not to be' > a.txt
printf 'let it be' > b.txt
./repeats a.txt b.txt -n 1 --min-length 3 > actual.txt
diff - actual.txt <<'END'
Longest repeats:
  5 bytes, 2 times in 1 document: "to be"
    at a.txt:0, a.txt:13
Most repeated:
  3 bytes, 3 times in 2 documents: " be"
    at a.txt:2, a.txt:15, b.txt:6
Most widespread:
  3 bytes, 3 times in 2 documents: " be"
    at a.txt:2, a.txt:15, b.txt:6
END

# Each report would also list "xy" without --min-documents, and "ab" or "abc" without --distinct.
printf 'abc1xy2xy3xy4xy5ab' > c.txt
printf 'abc' > d.txt
./repeats c.txt d.txt --min-length 2 --distinct --min-documents 2 > actual.txt
diff - actual.txt <<'END'
Longest repeats:
  3 bytes, 2 times in 2 documents: "abc"
    at c.txt:0, d.txt:0
Most repeated:
  2 bytes, 3 times in 2 documents: "ab"
    at c.txt:0, c.txt:16, d.txt:0
Most widespread:
  2 bytes, 3 times in 2 documents: "ab"
    at c.txt:0, c.txt:16, d.txt:0
END

# Each report would list dashes first without --min-letters.
printf '%s' '---1---2---3ab4ab' > e.txt
./repeats e.txt -n 1 --min-length 2 --min-letters 1 > actual.txt
each_report_has '  2 bytes, 2 times in 1 document: "ab"' '    at e.txt:12, e.txt:15'

# By default, it leaves nothing out.
test "$(./repeats e.txt -n 1 --min-length 2 | grep -c '"--')" = 3

printf 'a\\n\r\n\000\377\303\251' | tee f.txt > g.txt
./repeats f.txt g.txt --min-length 9 > actual.txt
each_report_has '  9 bytes, 2 times in 2 documents: "a\\n\r\n\x00\xffé"' '    at f.txt:0, g.txt:0'

# The last byte starts a character that the end of the passage cuts off.
printf 'caf\351' | tee f.txt > g.txt
./repeats f.txt g.txt --min-length 4 > actual.txt
each_report_has '  4 bytes, 2 times in 2 documents: "caf"...' '    at f.txt:0, g.txt:0'

# Each byte of this ruler is a letter.
printf '───' | tee f.txt > g.txt
./repeats f.txt g.txt --min-length 1 --min-letters 9 > actual.txt
each_report_has '  9 bytes, 2 times in 2 documents: "───"' '    at f.txt:0, g.txt:0'
./repeats f.txt g.txt --min-length 1 --min-letters 10 > actual.txt
each_report_has '  none'

: > empty.txt
./repeats d.txt empty.txt --min-length 1 > actual.txt
each_report_has '  none'
./repeats a.txt -n 0 --min-length 1 > actual.txt
each_report_has '  none'

# A file that's named twice is two documents.
./repeats a.txt a.txt --min-length 5 > actual.txt
diff - actual.txt <<'END'
Longest repeats:
  18 bytes, 2 times in 2 documents: "to be or not to be"
    at a.txt:0, a.txt:0
  5 bytes, 4 times in 2 documents: "to be"
    at a.txt:0, a.txt:13, a.txt:0, ...
Most repeated:
  5 bytes, 4 times in 2 documents: "to be"
    at a.txt:0, a.txt:13, a.txt:0, ...
  18 bytes, 2 times in 2 documents: "to be or not to be"
    at a.txt:0, a.txt:0
Most widespread:
  5 bytes, 4 times in 2 documents: "to be"
    at a.txt:0, a.txt:13, a.txt:0, ...
  18 bytes, 2 times in 2 documents: "to be or not to be"
    at a.txt:0, a.txt:0
END

exits_with 1 missing.txt
grep -q missing.txt error.txt
exits_with 2
grep -q FILE error.txt
exits_with 2 a.txt -n -1
grep -q -e --count error.txt
