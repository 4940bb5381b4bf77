#!/bin/sh
# A stage that's holding everything may have a remedy, though sort has none.
set -eu
. "$(dirname "$0")/helpers.sh"

write_steady_log
remedy --lines 5000 "grep 'request 500 '"
in_first_report row 1 'holding everything'
says_line "Stage 1 is prompt as: grep --line-buffered 'request 500 '"

# slow/remedy_sort.sh has this with the usual number of lines.
remedy --lines 5000 --patience 500ms 'grep ERROR | sort'
in_first_report ends_with 'Stage 1 is prompt as: grep --line-buffered ERROR' \
  'No remedy was found for stage 2.' ''
pipeline_is 'grep --line-buffered ERROR | sort'
in_second_report says 'A line waits until the input closes'
