#!/bin/sh
# A filter with a buffer, and a heartbeat that doesn't go through it.
set -eu
. "$(dirname "$0")/helpers.sh"

cat > beat <<'PERL'
$SIG{ALRM} = sub { syswrite STDOUT, "alive\n"; alarm 1 }; alarm 1;
while (<STDIN>) { print if /ERROR/ }
PERL

# The last errors of a bunch wait 107 min for the next.
write_incident_log
examine_live --lines 50000 'perl beat'
row 1 'block buffered'
waits all 100 120 min

# One error never fills the buffer, and is all that's left at the close.
write_log 1000 '$1 == 777'
examine_live --lines 1000 'perl beat'
row 1 'unjudged .* unknown'

# The same, where a summary follows it.
echo 'print "done\n";' >> beat
examine_live --lines 1000 'perl beat'
row 1 'unjudged .* unknown'
