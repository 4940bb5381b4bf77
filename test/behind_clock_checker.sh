#!/bin/sh
# A filter that looks at its clock on input neither takes the blame for a buffer nor hides one.
set -eu
. "$(dirname "$0")/helpers.sh"

write_clock_checkers
write_steady_log
cut_waits_behind ./lazy 22 30
waits 1 0.6 4 s

# A live log sees 23.6 min.
examine_live '{ ./lazy | cut -c10-; }'
grep -q 'Stage 1 is unjudged' out || waits all 22 120 min
