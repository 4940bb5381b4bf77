#!/bin/sh
# Real programs whose buffering is known.
set -eu
. "$(dirname "$0")/helpers.sh"

examine --lines 4000 'cat | grep ERROR | cut -c1-45 | sort | sed -u p'
row 1 'prompt +4,000 +4,000 +200,000 +200,000'
row 2 'block buffered +4,000 +400 +200,000 +20,000'
row 3 'block buffered +400 +400 +20,000 +18,400'
row 4 'holding everything +400 +400 +18,400 +18,400'
row 5 prompt
says 'It flushes 4,096 bytes at a time: 4 of 4 flushes agree.'
says '3,616 bytes came out when its input closed.'

examine 'perl -pe1'
says 'It flushes 8,192 bytes at a time'

# Two flushes aren't enough for a size.
examine --lines 2000 --steps 'grep ERROR'
row 1 'block buffered'
says 'No buffer size is given'
[ "$(grep -cE '^dose .* 4,096 +1 +4,096$' out)" = 2 ] || complain "expected two flushes"

# It takes 82 errors to fill the buffer, and so 820 lines of the log, give or take a dose.
examine --rate 41/m 'grep ERROR | cat'
row 1 'block buffered .* 20\.[01] min'
row 2 'prompt .* none'
says 'At that rate, a line waits up to about 20.'

# C's stdio flushes each line to a terminal, which helps only the last stage.
examine --terminal --lines 1000 'grep ERROR | grep 0'
row 1 'block buffered'
row 2 'prompt +100 +100 +5,000 +5,000'

# A buffer that never filled looks just like sort, so the report allows for both.
waits_until_closed_or_full() {
  row 1 'holding everything .* until closed or full'
  ends_with "A line waits until the input closes, or until a buffer fills that this run didn't fill."
}

write_log 2000 '$1 == 777'
examine --rate 10/s 'grep ERROR'
waits_until_closed_or_full

write_steady_log
examine --rate 90/m --lines 1000 sort
waits_until_closed_or_full
