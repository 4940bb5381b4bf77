#!/bin/sh
# Stages that join a batch of lines into one.
set -eu
. "$(dirname "$0")/helpers.sh"

write_steady_log
examine_live "grep --line-buffered ERROR | xargs -n 10 -d '\\n' echo"
row 1 prompt
row 2 'block buffered'
waits 2 2 2.5 min

examine "perl -ne '\$| = 1; sub post { print qq({\"ids\":[), join(q(,), splice @ids), qq(]}\\n) }
  push @ids, (split)[4] if /ERROR/; post if @ids == 10; END { post if @ids }'"
row 1 'block buffered'
