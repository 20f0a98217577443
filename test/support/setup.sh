# Gives a script a folder to work in, and a turn on the machine. Scripts run side by side, and a
# parallel loop only gets the cores that are idle, so one that needs them all has to run alone.

work=$(mktemp -d)
trap 'rm -rf "$work"' EXIT

exec 9< test/support/setup.sh
lock() { if command -v flock > /dev/null; then flock "$1" 9; fi; }
share_machine() { lock -s; }
take_machine() { lock -x; }
