#!/bin/sh
# A timer that's longer than the patience.
set -eu
. "$(dirname "$0")/helpers.sh"

write_timers
write_steady_log
sed -i 's/alarm 1/alarm 5/g' tick

# What it looks like depends on how often it goes off while the log is fed.
examine_live ./tick
never_says 'It flushes'
if grep -q 'block buffered' out; then says 'a timer of over 2s would look the same'; fi
