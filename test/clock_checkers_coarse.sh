#!/bin/sh
# Stages that look at their clock on input, where that clock only counts whole seconds.
# It's only apart from clock_checkers.sh for time.
set -eu
. "$(dirname "$0")/helpers.sh"

examine "perl -ne 'print; STDOUT->flush, \$flushed = time if time > \$flushed'"
row 1 timed
says 'is only checked when a line arrives'

# The same, where the lines are different on each run.
examine "perl -ne 'print time, \$_; STDOUT->flush, \$flushed = time if time > \$flushed'"
row 1 timed

# These differ in whether a discarded line makes them look at the clock, and so in whether the last
# error waits through the lull.
write_log 2000 '$1 <= 500'
flush='STDOUT->flush, $flushed = time if time > $flushed'
examine --rate 90/m --lines 4000 "perl -ne 'next unless /ERROR/; print; $flush'"
row 1 timed
waits all 16 20 min

examine --rate 90/m --lines 4000 "perl -ne 'print if /ERROR/; $flush'"
row 1 timed
waits all 1 3 s
