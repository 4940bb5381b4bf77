#!/bin/sh
# A buffer behind ./tick waits about as long as it does behind a prompt filter.
set -eu
. "$(dirname "$0")/helpers.sh"

write_timers
write_steady_log
cut_waits_behind ./tick 22 30

write_incident_log
cut_waits_behind ./tick 100 125

write_steady_log
examine_live "./tick | xargs -n 10 -d '\\n' echo"
row 2 'block buffered'
waits 2 2 2.5 min
