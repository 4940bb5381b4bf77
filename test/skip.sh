#!/bin/sh
# A skipped stage keeps its row, and is never started.
set -eu
. "$(dirname "$0")/helpers.sh"

write_steady_log
write_page

examine_live --skip 3 'grep ERROR | cut -c10- | ./page'
row 1 'block buffered'
row 2 'block buffered'
grep -qxE '3  \./page +unjudged +0 +0 +0 +0 +unknown' out || complain "expected ./page's row"
is_skipped 3
tail -n 1 out | grep -qxE 'At that rate, a line waits up to about (4[0-9]\.[0-9]|50\.0) min in the '\
'stages whose wait is known\. The others may add to that\.' || complain "expected 40 to 50 min"

examine_live --skip 3 --skip 2 --skip 3 'grep --line-buffered ERROR | tee -a alerts.log | ./page'
row 1 prompt
is_skipped 2
is_skipped 3
[ ! -e alerts.log ] || complain "tee was started"

echo kept > kept.txt
examine_live --skip 2 'grep --line-buffered ERROR' 'no-such-mailer ops > kept.txt'
is_skipped 2
never_says 'not found'
[ "$(cat kept.txt)" = kept ] && [ ! -s err ] || complain "its shell was started"

examine --patience 2s --skip 2 --steps 'grep --line-buffered ERROR | ./page'
is_skipped 2
says_line 'Steps of stage 1:'
never_says 'Steps of stage 2:'
[ "$(grep -c '^after ' out)" = 1 ] || complain "expected one listing"
never_says 'wait'
never_says 'delay'
