#!/bin/sh
# How much of a sample the pipeline gets.
set -eu
. "$(dirname "$0")/helpers.sh"

# A NUL ends a line too, so --lines counts these, and the last needs no line break.
tr '\n' '\0' < log > records
mv records log
examine --lines 30 --time-limit 2s 'sort -z'
row 1 'holding everything +30 +30 +1,500 +1,500'
examine --lines 450 --time-limit 2s 'sort -z'
row 1 'holding everything +450 +450 +22,500 +22,500'

# These lines are all errors, so the lull that follows them is never seen.
write_incident_log
linewait -s log -r 90/m --lines 400 'grep ERROR'
row 1 'block buffered +400 +400 +19,092 +19,092'
ends_with 'The sample was only read as far as --lines. Any later lines may wait longer.' \
  'At that rate, a line waits up to about 60.0 s.'
