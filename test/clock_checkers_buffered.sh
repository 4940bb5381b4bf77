#!/bin/sh
# One stage that looks at its clock on input, and has a buffer too, isn't given the timer's wait.
# It's only apart from clock_checkers.sh for time.
set -eu
. "$(dirname "$0")/helpers.sh"

write_clock_checkers
write_steady_log

# A live log sees 23.6 min.
examine_live '{ ./lazy | cut -c10-; }'
grep -q 'Stage 1 is unjudged' out || waits all 22 120 min
