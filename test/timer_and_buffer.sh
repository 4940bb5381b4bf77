#!/bin/sh
# One stage that has both a timer and a buffer isn't given the timer's wait.
set -eu
. "$(dirname "$0")/helpers.sh"

write_timers

# An error waits 107 min for the next bunch to fill the buffer.
write_incident_log
examine_live '{ ./tick | cut -c10-; }'
row 1 'unjudged .* unknown'
says "The delay can't be estimated."

# These errors make five whole batches, so nothing is left at the close. One waits 2.2 min.
write_log 1000 '$1 % 20 == 0'
examine_live --lines 1000 "{ ./tick | xargs -n 10 -d '\\n' echo; }"
row 1 'unjudged .* unknown'
