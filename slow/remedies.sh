#!/bin/sh
# The cases that test/ runs with quicker options, here with the usual ones.
set -eu
. "$(dirname "$0")/../test/helpers.sh"
. "$(dirname "$0")/../test/slow_cases.sh"

write_steady_log

mawk_keeps_its_records
in_first_report waits all 2.1 48 h

uniq_holds_less
sort_has_no_remedy
