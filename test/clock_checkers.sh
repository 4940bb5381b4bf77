#!/bin/sh
# A filter that looks at its clock on every line is timed, wherever the sample's errors are.
set -eu
. "$(dirname "$0")/helpers.sh"

write_clock_checkers
for write in write_steady_log write_middle_log write_scattered_log; do
  $write
  examine_live ./lazy
  row 1 timed
  says 'only checked when a line arrives'
  never_says 'It flushes'
  waits all 0.6 4 s
done
