#!/bin/sh
# A stage that reads its input in blocks, and then writes its lines in batches.
set -eu
. "$(dirname "$0")/helpers.sh"

# Most errors come in pairs. The one at 4600 waits 13.7 min for another, and not just for a block.
write_log 6000 '$1 % 1000 == 500 || $1 % 1000 == 501 || $1 == 4600 || $1 == 5400'
examine --rate 1/s --lines 30000 "{ mawk '/ERROR/ { print; fflush() }' | xargs -d '\\n' -n 2 echo; }"
row 1 'block buffered'
waits all 13 25 min
