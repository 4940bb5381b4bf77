#!/bin/sh
# Filters with no timer, on the samples that hide one.
# It's only apart from timed_filters.sh for time.
set -eu
. "$(dirname "$0")/helpers.sh"

for write in write_middle_log write_scattered_log; do
  $write
  examine_live 'grep --line-buffered ERROR'
  row 1 'prompt .* none'
  says "a line doesn't wait."
done

examine_live 'grep ERROR'
row 1 'block buffered'
says 'It flushes 4,096 bytes at a time'
waits all 80 100 min
never_says timer
