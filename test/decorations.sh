#!/bin/sh
# What a stage prints around its lines doesn't make it buffered, or hide that it is.
set -eu
. "$(dirname "$0")/helpers.sh"

write_log 500 '$1 % 20 == 0'
in_red='print qq(\e[31m$_\e[0m)'

for filter in 'if /ERROR/' ''; do
  examine --rate 90/m "perl -ne '\$|=1; $in_red $filter' | cat"
  row 1 'prompt .* none'
  row 2 'prompt .* none'
  never_says 'It flushes'
  says "a line doesn't wait."
done

examine --rate 90/m "perl -ne '$in_red if /ERROR/'"
row 1 'block buffered'
says 'It flushes 8,192 bytes at a time'
waits all 30 35 min
