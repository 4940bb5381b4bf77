#!/bin/sh
# A stage that's holding everything may have a remedy, though sort has none.
set -eu
. "$(dirname "$0")/helpers.sh"
. "$(dirname "$0")/slow_cases.sh"

write_steady_log
remedy --lines 5000 "grep 'request 500 '"
in_first_report row 1 'holding everything'
says_line "Stage 1 is prompt as: grep --line-buffered 'request 500 '"

sort_has_no_remedy --lines 5000 --patience 500ms
