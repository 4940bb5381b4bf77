#!/bin/sh
# A filter's timer is found although the sample doesn't begin with a line that it keeps.
set -eu
. "$(dirname "$0")/helpers.sh"

write_timers
for write in write_middle_log write_scattered_log; do
  $write
  for filter in ./tick ./batch; do
    examine_live $filter
    row 1 timed
    never_says 'It flushes'
    waits all 0.9 1.5 s
  done
done
