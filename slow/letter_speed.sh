#!/bin/sh
set -e
# Holds reports with a least number of letters to the same speed as the others, which takes two
# minutes. Run it from the project's folder.

sh test/report_speed.sh --min-letters 20
sh test/worst_reports.sh --min-letters 100

# No repeat has this many, just as if the texts were all spaces and dashes.
sh test/worst_reports.sh --min-letters 20000000
