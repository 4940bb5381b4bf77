#!/bin/sh
# A stage that leaves a line for the next one to hold gets no all-clear.
set -eu
. "$(dirname "$0")/helpers.sh"

cat > join <<'SH'
#!/bin/sh
exec mawk -W interactive '/^[0-9]/ { printf "\n%s", $0; next } { printf " %s", $0 }'
SH
cat > color <<'PERL'
#!/usr/bin/perl
$| = 1;
while (<STDIN>) { print "\e[31m$_\e[0m" if /ERROR/ }
PERL
chmod +x join color

# Checks that both stages are prompt, with nothing said against them.
is_all_clear() {
  examine_live "$1"
  row 1 prompt
  row 2 prompt
  never_says 'may hold'
  ends_with "At that rate, a line doesn't wait."
}

write_rare_log
examine_live 'grep --line-buffered ERROR | ./join | grep --line-buffered checkout'
is_doubted 2 '  It leaves a line unfinished, so the next stage may hold it.'
never_says "$later_input"

is_all_clear 'grep --line-buffered ERROR | ./join'
is_all_clear 'grep --line-buffered ERROR | cat'

write_steady_log
is_all_clear 'grep --line-buffered ERROR | ./join'
is_all_clear 'grep --line-buffered ERROR | cat'
is_all_clear './color | grep --line-buffered checkout'

# This has both doubts, and is warned of once.
cat > worst <<'PERL'
#!/usr/bin/perl
$| = 1;
while (<STDIN>) { chomp; print "\n$p" if $p; $p = $_ }
PERL
chmod +x worst

linewait -s log -r 90/m './worst | cat'
row 1 prompt
row 2 prompt
has_remarks 1 'It wrote some lines only after later input, so it may hold them.' \
  'It leaves a line unfinished, so the next stage may hold it.'
ends_with "At that rate, a line doesn't wait." "$(warning_on 1)"
[ "$(grep -cxF "$(warning_on 1)" out)" = 1 ] || complain "expected just one warning"
