#!/bin/sh
# Stages that release output by the clock.
set -eu
. "$(dirname "$0")/helpers.sh"

# This keeps reading, and writes what it has 300 ms after the oldest line.
cat > linger.pl <<'PERL'
$| = 1;
while (sysread STDIN, $held, 65536) {
  $left = 0.3;
  vec($input, 0, 1) = 1;
  while ($left > 0) {
    ($count, $left) = select $ready = $input, undef, undef, $left;
    last unless $count and sysread STDIN, $held, 65536, length $held;
  }
  print $held;
}
PERL
examine 'perl linger.pl' 'cut -c1-45'
row 1 timed
row 2 'block buffered'

# This leaves its input in the pipe while it sleeps.
examine --lines 12 'while read -r line; do sleep 0.2; echo "$line"; done'
row 1 timed

# A slow start is no timer.
examine 'sleep 0.3; exec cat'
row 1 prompt
