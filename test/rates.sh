#!/bin/sh
# The sample may come on standard input, and a rate may be in any unit.
set -eu
. "$(dirname "$0")/helpers.sh"

write_steady_log
linewait -r 90/m -t 'grep ERROR | cut -c10-' < log
row 1 'block buffered'
row 2 prompt
ends_with 'At that rate, a line waits up to about 19.1 min.'

mv out by_the_minute
for rate in 5400/h 129600/d 1.5; do
  linewait -r $rate -t 'grep ERROR | cut -c10-' < log
  cmp -s out by_the_minute || complain "expected the same report as at 90/m"
done
