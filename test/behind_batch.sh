#!/bin/sh
# A buffer behind ./batch waits about as long as it does behind a prompt filter.
# It's only apart from behind_tick.sh for time.
set -eu
. "$(dirname "$0")/helpers.sh"

write_timers
write_steady_log
cut_waits_behind ./batch 22 30

write_incident_log
cut_waits_behind ./batch 100 125
