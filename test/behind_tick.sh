#!/bin/sh
# A buffer behind ./tick waits about as long as it does behind a prompt filter.
set -eu
. "$(dirname "$0")/helpers.sh"

write_timers
write_log 500 '$1 % 20 == 0'
cut_waits_behind ./tick 22 30

write_log 10000 '$1 <= 500'
cut_waits_behind ./tick 100 125

write_log 500 '$1 % 20 == 0'
examine_live "./tick | xargs -n 10 -d '\\n' echo"
row 2 'block buffered'
waits 2 2 2.5 min
