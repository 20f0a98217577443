#!/bin/sh
set -e
# Indexes and checks 2.2 GB, which takes a few minutes. Run it from the project's folder.

. test/support/setup.sh
take_machine
need_gigabytes 24
stet build bench/huge.stet -o "$work/huge"
"$work/huge"
