#!/bin/sh
# Stages that release output by the clock.
set -eu
. "$(dirname "$0")/helpers.sh"

# This keeps reading, and writes what it has 300 ms after the oldest line.
cat > linger.pl <<'PERL'
$| = 1;
while (sysread STDIN, $held, 65536) {
  $left = 0.3;
  vec($input, 0, 1) = 1;
  while ($left > 0) {
    ($count, $left) = select $ready = $input, undef, undef, $left;
    last unless $count and sysread STDIN, $held, 65536, length $held;
  }
  print $held;
}
PERL
examine 'perl linger.pl' 'cut -c1-45'
row 1 timed
row 2 'block buffered'

# This leaves its input in the pipe while it sleeps.
examine --lines 12 'while read -r line; do sleep 0.2; echo "$line"; done'
row 1 timed

# A slow start is no timer.
examine 'sleep 0.3; exec cat'
row 1 prompt

# This only looks at the clock when a line arrives. Its clock ticks once a second.
examine "perl -ne 'print; STDOUT->flush, \$flushed = time if time > \$flushed'"
row 1 timed
says 'is only checked when a line arrives'

# The same, where the lines are different on each run.
examine "perl -ne 'print time, \$_; STDOUT->flush, \$flushed = time if time > \$flushed'"
row 1 timed

# These differ in whether a discarded line makes them look at the clock, and so in whether the last
# error waits through the lull.
write_log 2000 '$1 <= 500'
flush='STDOUT->flush, $flushed = time if time > $flushed'
examine --rate 90/m --lines 4000 "perl -ne 'next unless /ERROR/; print; $flush'"
row 1 timed
waits all 16 20 min

examine --rate 90/m --lines 4000 "perl -ne 'print if /ERROR/; $flush'"
row 1 timed
waits all 1 3 s
