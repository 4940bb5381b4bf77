#!/bin/sh
# A report doesn't end with an all-clear if a prompt stage may hold lines. Otherwise it has no warning.
set -eu
. "$(dirname "$0")/helpers.sh"

write_steady_log
warning=$(warning_on 1)

# This holds each line until the next.
examine_live 'stdbuf -oL uniq -c > out.log'
row 1 prompt
ends_with "At that rate, a line doesn't wait." "$warning"

# This holds an error for 87 lines, and can only be run once.
examine_live "{ mkdir lock && mawk '/ERROR/ {print; fflush()}'; } | cut -c10-"
row 1 prompt
row 2 'block buffered'
waits all 22 30 min
ends_with "$(grep '^At that rate' out)" "$warning"

examine --lines 1000 'stdbuf -oL uniq -c > out.log'
never_says "$warning"

# These have no prompt stage to warn of, so each report ends with its wait.
examine_live 'grep ERROR'
row 1 'block buffered'
says 'It flushes 4,096 bytes at a time'
waits all 18 21 min
ends_with "$(grep '^At that rate' out)"

examine_live 'grep --line-buffered ERROR | stdbuf -oL uniq -c'
row 2 'block buffered'
ends_with "$(grep '^At that rate' out)"

examine_live 'grep --line-buffered ERROR'
row 1 prompt
ends_with "At that rate, a line doesn't wait."
