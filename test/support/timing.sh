# Compares the times that the programs in bench/ print. A script loads this in place of setup.sh,
# and has the machine to itself.
#
# A time has a name such as `logs/index` or `logs/report/plain/longest_in_1`. The start of a name,
# such as `logs/report`, stands for the slowest of the times under it.

. test/support/setup.sh
take_machine

# measure COMMAND...
# Runs a program, and leaves its answers in $work/printed.txt. Its times replace those of the last
# one. If it fails, so does the script, with no more tries.
measure() {
  "$@" > "$work/printed.txt" 2> "$work/times.txt" && return
  cat "$work/times.txt" >&2
  echo "failed: $*" >&2
  exit 1
}

# ms NAME
# Prints a time in milliseconds, or fails if there's none of that name.
ms() {
  sed -n "s|^$1\(/[^ ]*\)* \([0-9]*\) ms\$|\2|p" "$work/times.txt" | sort -n | tail -n 1 | grep . || {
    echo "no time is named $1" >&2
    return 1
  }
}

# keep_best_times
# Replaces each time with its best in any try of this check so far.
keep_best_times() {
  cat "$work/times.txt" >> "$work/tries.txt"
  sort -k 2,2n "$work/tries.txt" | awk '!seen[$1]++' > "$work/times.txt"
}

# takes_at_most NAME FACTOR MS
# Tests that a time is at most FACTOR times MS. The factor may be like 2, 2.5 or 2/3.
takes_at_most() {
  taken=$(ms "$1") && test -n "$3" || exit 1
  echo "$1 took $taken ms, and may take $2 times $3 ms"
  awk "BEGIN { exit !($taken <= $3 * $2) }"
}

# retry TRIES CHECK...
# A busy machine can spoil a run, so this passes if any of several tries does. `set -e` is off
# inside the check, which has to join its comparisons with &&.
retry() {
  tries=$1
  shift
  : > "$work/tries.txt"
  for _ in $(seq "$tries"); do "$@" && return; done
  echo "too slow in $tries tries: $*" >&2
  return 1
}
