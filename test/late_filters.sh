#!/bin/sh
# Filters whose writes look like replies, although the lines in them are old.
set -eu
. "$(dirname "$0")/helpers.sh"

write_steady_log

# mawk does nothing until it has read a whole block, however often it flushes.
for printed in '$0' '$1, $5'; do
  examine --rate 90/m "mawk '/ERROR/ { print $printed; fflush() }'"
  row 1 'block buffered'
  waits all 50 70 s
done

for filter in 'mawk -W interactive /ERROR/' 'grep --line-buffered ERROR' \
  'grep --line-buffered -B3 -A3 ERROR'; do
  examine --rate 90/m "$filter"
  row 1 'prompt .* none'
  says "a line doesn't wait."
done

# This writes each error when the next one comes.
examine "perl -ne '\$| = 1; if (/ERROR/) { print \$last; \$last = \$_ } END { print \$last }'"
row 1 'block buffered'

# This only looks one line ahead.
examine "sed -un '/ERROR/ { N; p }'"
row 1 prompt

# Neither what it prints nor where it goes matters.
examine "mawk '/ERROR/ { print rand(), \$5; fflush() }' > alerts"
row 1 'block buffered'

# This only holds lines that arrive in small reads.
examine "perl -e '\$| = 1; sub pass { print grep /ERROR/, split /^/, \$read; \$read = q() }
  while (sysread STDIN, \$read, 65536, length \$read) { pass if length \$read >= 600 } pass'"
row 1 'block buffered'

# The lines that mawk discards fill its block too, so an error doesn't wait for the next one.
for errors in '$1 <= 500' '$1 == 777'; do
  write_log 2000 "$errors"
  examine --rate 90/m --lines 12000 "mawk '/ERROR/ { print; fflush() }'"
  row 1 'block buffered'
  waits all 50 70 s
  never_says 'It flushes'
done
