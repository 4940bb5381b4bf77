#!/bin/sh
# A skipped stage gets no trial, keeps its place in the printed pipeline, and is skipped again.
set -eu
. "$(dirname "$0")/helpers.sh"

write_steady_log
write_page

remedy --skip 3 'grep ERROR | cut -c10- | ./page'
in_first_report is_skipped 3
in_first_report ends_with '' 'Stage 1 is prompt as: grep --line-buffered ERROR' \
  'Stage 2 is prompt as: stdbuf -oL cut -c10-' ''
pipeline_is 'grep --line-buffered ERROR | stdbuf -oL cut -c10- | ./page'
in_second_report row 1 prompt
in_second_report row 2 prompt
in_second_report is_skipped 3
ends_with \
  "At that rate, a line doesn't wait in the stages whose wait is known. The others may add to that."

remedy --skip 1 ./page
is_skipped 1
ends_with "The delay can't be estimated." '' \
  'No stage is block buffered or holding everything, so no remedy was tried.'

# The shell is asked how to join it to the others, and that runs no part of it either.
echo kept > kept.txt
remedy_briefly --terminal --steps --skip 2 'grep ERROR' 'cd . && ./page "$(./page)" > kept.txt' cat
pipeline_is 'grep --line-buffered ERROR | { cd . && ./page "$(./page)" > kept.txt; } | cat'
in_second_report is_skipped 2
in_second_report is_after_skipped 3
never_says 'Steps of stage 2:'
[ "$(cat kept.txt)" = kept ] || complain "its redirection happened"
