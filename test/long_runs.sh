#!/bin/sh
set -e
# Runs the demo on long runs of one byte, where it has to end within 10 s.

. test/support/setup.sh
take_machine
stet build demo/main.stet -o "$work/repeats"
cd "$work"

# Leaves out the previews.
repeats() {
  timeout 10 ./repeats "$@" > printed.txt
  sed 's/: ".*//' printed.txt > actual.txt
}

# Prints what a report says of the runs of each of some lengths, in a file of zeros.
report() {
  echo "$1:"
  seq "$3" "$4" "$5" | awk -v size="$2" '
    function commas(n) { return n < 1000 ? n : sprintf("%s,%03d", commas(int(n / 1000)), n % 1000) }
    {
      count = size - $1 + 1
      printf "  %s bytes, %d times in 1 document\n", commas($1), count
      print "    at zeros:0, zeros:1" (count > 2 ? ", zeros:2" : "") (count > 3 ? ", ..." : "")
    }
  '
}

head -c 20000000 /dev/zero > zeros
printf 'to be or not to be' > a.txt
repeats zeros a.txt -n 1000
{
  report "Longest repeats" 20000000 19999999 -1 19999000
  report "Most repeated" 20000000 20 1 1019
  report "Most widespread" 20000000 20 1 1019
} | cmp - actual.txt

head -c 100000 /dev/zero > zeros
repeats zeros -n 1000000
{
  report "Longest repeats" 100000 99999 -1 20
  report "Most repeated" 100000 20 1 99999
  report "Most widespread" 100000 20 1 99999
} | cmp - actual.txt
