#!/bin/sh
# Stages that hold only a line or two, which is all that an urgent line needs to be late.
set -eu
. "$(dirname "$0")/helpers.sh"

# The last error of a bunch waits 30 min for the next one.
write_log 3000 '$1 > 1000 && $1 < 1300'
for stage in 'stdbuf -oL uniq -c' "xargs -d '\\n' -n 3 echo"; do
  examine --rate 90/m --lines 12000 "grep --line-buffered ERROR | $stage"
  row 1 prompt
  row 2 'block buffered'
  waits all 29 32 min
done

# Replaces the log with lines of $1 bytes, of which every twentieth is an error.
write_long_log() {
  seq 100 | awk -v width="$1" '{
    line = $1 % 20 ? "INFO" : "ERROR"
    while (length(line) < width) line = line " " $1
    print substr(line, 1, width - 1)
  }' > log
}

# Four of these fill an ordinary buffer.
write_long_log 1024
examine 'cut -c1-'
row 1 'block buffered'
says 'It flushes 4,096 bytes at a time'

# Most of each error comes out at once, and its end waits for the next.
write_long_log 10000
examine --rate 1/s 'grep ERROR'
row 1 'block buffered'
waits all 20 25 s

# This looks one line ahead, so an error waits for the next line, and not through the lull.
write_log 3000 '$1 > 1000 && $1 < 1300 && $1 % 3 == 0'
examine --rate 1/s "perl -ne '\$| = 1; sub pass { print \$last if \$last =~ /ERROR/ }
  pass; \$last = \$_; END { pass }'"
row 1 'block buffered'
waits all 1 6 s

# What these leave at the close can't be shown to have been held, but it isn't a summary. The first
# differs on each run, and fold gets just one dose, since tr leaves no line breaks.
write_steady_log
examine "perl -ne '\$| = 1; print \$last; \$last = int(1000 + rand 9000) . qq( \$_); END { print \$last }'"
row 1 unjudged
examine --lines 1000 "tr '\\n' ' ' | fold -w 80"
row 2 unjudged
