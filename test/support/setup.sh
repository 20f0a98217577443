# Gives a script a folder to work in, and a turn on the machine. Scripts run side by side, and a
# parallel loop only gets the cores that are idle, so one that needs them all has to run alone.

work=$(mktemp -d)
trap 'rm -rf "$work"' EXIT

exec 9< test/support/setup.sh
lock() { if command -v flock > /dev/null; then flock "$1" 9; fi; }
share_machine() { lock -s; }
take_machine() { lock -x; }

skip() {
  echo "$1" > "${SKIP_FILE:-/dev/stderr}"
  exit 0
}

need_gigabytes() {
  awk -v wanted="$1" '$1 == "MemAvailable:" { exit !($2 * 1024 >= wanted * 1e9) }' /proc/meminfo ||
    skip "it needs $1 GB of free memory"
}
