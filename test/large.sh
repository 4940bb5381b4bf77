#!/bin/sh
# Very long lines, and a sample that's longer than the default budget.
set -eu
. "$(dirname "$0")/helpers.sh"

yes '0000 INFO  0000' | head -n 1000000 > log
examine --dose 50 --time-limit 120s sort
row 1 'holding everything +100,000 +100,000 +1,600,000 +1,600,000'

# The last line has no line break, and gets one.
head -c 30000000 /dev/zero | tr '\0' x > log
examine --lines 2 --time-limit 120s 'cat | wc -c'
row 1 'prompt +2 +2 +60,000,002 +60,000,002'
row 2 'holding everything +2 +1 +60,000,002 +9'
