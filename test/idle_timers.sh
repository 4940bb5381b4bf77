#!/bin/sh
# Timers that start again with each line, and so only go off in a lull.
set -eu
. "$(dirname "$0")/helpers.sh"

write_timers
write_middle_log

# The first error waits for all 500, which take 5.5 min.
sed 's/ if !$due++//' batch > after_errors
examine_live 'perl after_errors'
row 1 timed
says 'Its timer starts again'
waits all 5.4 6 min

# At this rate the log is never quiet for a second.
sed 's/next if/alarm 1; next if/' batch > when_idle
examine_live 'perl when_idle'
row 1 'timed .* until closed or full'
