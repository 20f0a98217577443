#!/bin/sh
set -e
# Sorts in blocks of the largest size, and runs the stages on the last positions of a 4 GiB corpus.
# That uses about 5 GB, but the system has to grant 16 more that are hardly touched.

. test/support/setup.sh
need_gigabytes 20
share_machine
stet build bench/limits.stet -o "$work/limits"
"$work/limits"
