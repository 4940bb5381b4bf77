#!/bin/sh
# A filter that looks at its clock on input doesn't take the blame for a buffer behind it.
# It's only apart from behind_tick.sh for time.
set -eu
. "$(dirname "$0")/helpers.sh"

write_clock_checkers
write_steady_log
cut_waits_behind ./lazy 22 30
waits 1 0.6 4 s
