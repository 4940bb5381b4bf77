#!/bin/sh
# A stage that ends early, stops reading or is busy is still judged, and its paragraph says so.
set -eu
. "$(dirname "$0")/helpers.sh"

write_steady_log

linewait -s log -r 90/m 'cat | sed -u 3q'
row 2 'prompt +3 +3 +138 +138'
has_remarks 2 'It ended before its input did.'

linewait -s log -r 90/m '{ sed -u 3q; sleep 60; }'
row 1 prompt
[ "$(remarks_on 1 | tail -n 2)" = "It left a dose unread for 2s.
It didn't end when its input closed, so it was stopped." ] || complain "expected it to be given up on"

# This works for 700 ms on each line, and is too long for its row.
linewait -s log --lines 3 --dose 1 \
  "perl -MTime::HiRes=time -ne '\$|=1; \$t = time + 0.7; 1 while time < \$t; print'"
says "1  perl -MTime::HiRes=time -ne '\$|=1; \$t...  prompt"
busy=$(remarks_on 1 | sed -n 's/^It was busy for \([0-9]*\) ms .*/\1/p')
has_remarks 1 "It was busy for $busy ms on one dose. Work isn't counted as waiting."
[ "$busy" -ge 700 ] || complain "expected it to be busy for 700 ms or a little over"
