#!/bin/sh
# A buffer behind a timer that doesn't write its lines as they came.
# It's only apart from behind_tick.sh for time.
set -eu
. "$(dirname "$0")/helpers.sh"

write_timers
write_incident_log

sed 's/\.= \$_/.= localtime() . " " . uc/' tick > stamp
cut_waits_behind 'perl stamp' 100 125

# These lines are all alike, so nothing says which errors they stand for.
sed 's/\.= \$_/.= "alert " x 8 . "\\n"/' batch > alert
examine_live 'perl alert | cut -c10-'
row 2 'block buffered'
says 'Its wait may be well over the truth'
waits 2 1.8 48 h
