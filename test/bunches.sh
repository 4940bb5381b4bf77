#!/bin/sh
# The wait when the lines that a filter keeps come together.
set -eu
. "$(dirname "$0")/helpers.sh"

write_incident_log
examine --rate 90/m 'grep --line-buffered ERROR | cut -c10-'
row 1 prompt
row 2 'block buffered'
says 'It flushes 4,096 bytes at a time'
waits 2 100 120 min
waits all 100 120 min

# The lull runs from the end of this sample round to its start.
write_log 10000 '$1 > 5000 && $1 <= 5500'
for lines in 100000 10000; do
  examine --rate 90/m --lines $lines 'grep ERROR'
  waits all 100 120 min
done

write_steady_log
examine --rate 90/m 'grep --line-buffered ERROR | cut -c10-'
row 2 'block buffered'
waits 2 22 26 min

# These errors nearly fill the buffer, so now and then one waits through two lulls.
write_log 1000 '$1 <= 80'
examine --rate 90/m --lines 30000 'grep ERROR'
waits all 20 23 min
