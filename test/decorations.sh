#!/bin/sh
# What a stage prints around its lines doesn't make it buffered, or hide that it is.
set -eu
. "$(dirname "$0")/helpers.sh"

write_steady_log
in_red='print qq(\e[31m$_\e[0m)'

for filter in 'if /ERROR/' ''; do
  examine --rate 90/m "perl -ne '\$|=1; $in_red $filter' | cat"
  row 1 'prompt .* none'
  row 2 'prompt .* none'
  never_says 'It flushes'
  says "a line doesn't wait."
done

examine --rate 90/m "perl -ne '$in_red if /ERROR/'"
row 1 'block buffered'
says 'It flushes 8,192 bytes at a time'
waits all 30 35 min

# These write each error at once, among a great deal else.
for program in 'print $_, "=" x (4096 - length) if /ERROR/; END { print "done\n" }' \
  'print "-" x 500, "\n", $_ if /ERROR/; END { print "-" x 500, "\n" }' \
  'if (/ERROR/) { print; @since = () } else { push @since, $_ } END { print @since }' \
  'print if /ERROR/; END { print "a figure\n" x 10000 }'; do
  examine --patience 300ms "perl -ne '\$|=1; $program'"
  row 1 '(prompt|unjudged)'
done

# This counts the lines that it discards, and reports them with the next error or at the close.
examine "perl -ne '\$|=1; sub note { print qq(\$n skipped\n) if \$n; \$n = 0 }
  if (/ERROR/) { note; print } else { \$n++ } END { note }'"
row 1 prompt

# So do these, where errors are close together, and in words of the log.
write_log 500 '$1 % 3 == 0'
for program in 'sub note { print qq($n\n) if $n; $n = 0 } /ERROR/ ? (note, print) : $n++; END { note }' \
  '$n++, print if /ERROR/; END { print qq(ERROR $n\n) }'; do
  examine "perl -ne '\$|=1; $program'"
  row 1 prompt
done

# Each line here is longer than the buffer, and is different on each run.
awk 'BEGIN { for (n = 1; n <= 50; n++) printf "%010000d\n", n }' > log
examine "perl -pe 's/\$/ rand() /e'"
row 1 'block buffered'
