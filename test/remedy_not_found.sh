#!/bin/sh
# A stage may have no remedy, or need none.
set -eu
. "$(dirname "$0")/helpers.sh"

cat > fifty <<'PERL'
#!/usr/bin/perl
$| = 1;
while (<STDIN>) { $held .= $_; if ($. % 50 == 0) { print $held; $held = '' } }
print $held;
PERL
chmod +x fifty

write_steady_log
remedy ./fifty
ends_with '' 'No remedy was found for stage 1.'

for stage in 'grep --line-buffered ERROR' 'grep NOSUCH'; do
  remedy "$stage"
  ends_with '' 'No stage is block buffered or holding everything, so no remedy was tried.'
done
