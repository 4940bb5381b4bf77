#!/bin/sh
# A remedy has a warning if its stage's output differs on each run.
# It's only apart from remedy_output.sh for time.
set -eu
. "$(dirname "$0")/helpers.sh"

cat > stamp <<'PERL'
#!/usr/bin/perl
use Time::HiRes 'time';
while (<STDIN>) { printf "%.6f %s", time, $_ if /ERROR/ }
PERL
chmod +x stamp

write_steady_log
may_be_prompt_as ./stamp 'PERLIO=:unix ./stamp'
