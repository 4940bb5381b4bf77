#!/bin/sh
# Stages that look at their clock on input, and still keep the last error of a bunch for 105.6 min.
# It's only apart from clock_checkers.sh for time.
set -eu
. "$(dirname "$0")/helpers.sh"

write_clock_checkers
write_middle_log
examine_live ./lazier
row 1 '(timed|block buffered)'
waits all 100 125 min

# Here the first run's pauses bring writes, since the log begins with errors.
write_incident_log
examine_live --lines 30000 "{ ./lazy | xargs -d '\\n' -n 3 echo; }"
grep -q 'Stage 1 is unjudged' out || waits all 100 120 min
