#!/bin/sh
# A prompt stage that writes a line after later input gets no all-clear.
set -eu
. "$(dirname "$0")/helpers.sh"

cat > fives <<'PERL'
#!/usr/bin/perl
$| = 1;
while (<STDIN>) { push @b, $_ if /ERROR/; print splice @b if @b == 5 }
PERL
cat > mixed <<'PERL'
#!/usr/bin/perl
$| = 1;
while (<STDIN>) { /ERROR/ ? push @b, $_ : print; print splice @b if @b == 5 }
print @b;
PERL
chmod +x fives mixed

write_rare_log
examine_live ./fives
is_doubted 1 "$later_input"

write_log 5000 '$1 % 1000 == 0'
examine_live ./mixed
is_doubted 1 "$later_input"

write_steady_log
examine_live ./fives
is_doubted 1 "$later_input"

examine --patience 2s ./fives
ends_with 'Stage 1 is prompt.' "$later_input"

examine_live "grep --line-buffered ERROR | sed -u '\$d'"
row 1 prompt
is_doubted 2 "$later_input"

# This is harmless, but a run can't tell.
remedy 'grep -B2 ERROR'
says_line 'Stage 1 is prompt as: grep --line-buffered -B2 ERROR'
in_second_report is_doubted 1 "$later_input"
