#!/bin/sh
# A long timer is found with more patience.
# It's only apart from long_timer.sh for time.
set -eu
. "$(dirname "$0")/helpers.sh"

write_timers
write_steady_log
sed -i 's/alarm 1/alarm 5/g' tick

examine_live --patience 8s ./tick
row 1 timed
waits all 4.5 6 s
