#!/bin/sh
# A stage that can't be prompt may still hold less.
set -eu
. "$(dirname "$0")/helpers.sh"

# slow/remedy_holds_less.sh has this with the usual patience.
write_steady_log
remedy --patience 1s 'grep ERROR | uniq -c'
says_line 'Stage 2 holds less as: stdbuf -oL uniq -c'
pipeline_is 'grep --line-buffered ERROR | stdbuf -oL uniq -c'
in_first_report waits all 30.1 120 min
in_second_report waits all 13 45 s
