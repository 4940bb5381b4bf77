#!/bin/sh
# Each stage gets its remedy, and the new pipeline gets a report.
set -eu
. "$(dirname "$0")/helpers.sh"

write_steady_log
remedy 'grep ERROR | cut -c10-'
in_first_report row 1 'block buffered'
in_first_report row 2 'block buffered'
in_first_report ends_with '' 'Stage 1 is prompt as: grep --line-buffered ERROR' \
  'Stage 2 is prompt as: stdbuf -oL cut -c10-' ''
pipeline_is 'grep --line-buffered ERROR | stdbuf -oL cut -c10-'
in_second_report says '2  stdbuf -oL cut -c10-'
ends_with "At that rate, a line doesn't wait."

# The first report is the one that's printed without --remedy.
mv out remedied
examine_live 'grep ERROR | cut -c10-'
never_says emed
head -n "$(wc -l < out)" remedied | cmp -s - out || complain "the first report isn't the usual one"
