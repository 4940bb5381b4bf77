#!/bin/sh
# Remedies don't need a rate.
# It's only apart from remedy_pipeline.sh for time.
set -eu
. "$(dirname "$0")/helpers.sh"

write_steady_log
examine --remedy --patience 2s 'grep ERROR | uniq -c'
says_line 'Stage 1 is prompt as: grep --line-buffered ERROR'
says_line 'Stage 2 holds less as: stdbuf -oL uniq -c'
in_second_report row 2 'block buffered'
never_says wait
never_says "$not_compared"
