#!/bin/sh
# Stages with two buffers in a row, so that a line may wait for each to fill.
set -eu
. "$(dirname "$0")/helpers.sh"

write_steady_log

# mawk reads a block and writes a block. A live log sees 164 s, wherever the output goes.
for output in '' '> alerts'; do
  examine --rate 1/s "mawk '{ print \"web1\", \$0 }' $output"
  row 1 'block buffered'
  waits all 2.5 3.3 min
done

# A live log sees 53 min.
examine --rate 1/s "{ grep ERROR | sed 's/^/web1 /'; }"
waits all 50 62 min
says 'Some lines outlast a flush'

# Here mawk's first block is soon filled, and a live log sees 29.7 min.
examine --rate 1/s 'mawk /ERROR/'
waits all 29 37 min

# A summary isn't carried lines, however it grows.
examine --rate 1/s "perl -ne 'print if /ERROR/; END { print qq(a figure\n) x \$. }'"
row 1 'block buffered'
waits all 55 60 min
never_says 'outlast a flush'
