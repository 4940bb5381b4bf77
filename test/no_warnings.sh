#!/bin/sh
# A report ends with its wait if there is no prompt stage to warn of.
set -eu
. "$(dirname "$0")/helpers.sh"

write_steady_log
examine_live 'grep ERROR'
row 1 'block buffered'
says 'It flushes 4,096 bytes at a time'
waits all 18 21 min
ends_with "$(grep '^At that rate' out)"

examine_live 'grep --line-buffered ERROR | stdbuf -oL uniq -c'
row 2 'block buffered'
ends_with "$(grep '^At that rate' out)"

examine_live 'grep --line-buffered ERROR'
row 1 prompt
ends_with "At that rate, a line doesn't wait."
