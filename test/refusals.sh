#!/bin/sh
# The tool says why it gives no report, or only part of one.
set -eu
. "$(dirname "$0")/helpers.sh"

has_message() { grep -qxF -- "$1" err || complain "expected the message '$1'"; }

write_steady_log

is_refused 'cd . && cat | cat'
has_message "linewait: put braces around a stage that has several commands: 'cd . && cat '"

is_refused "cat | grep 'a"
has_message "linewait: this isn't a whole command: ' grep 'a'"

is_refused --skip 3 'cat | cat'
has_message "linewait: can't skip stage 3, since the last stage is 2"

examined='cat, with the report sent to a full device'
code=0
"$PROGRAM" -s log cat > /dev/full 2> err || code=$?
[ "$code" = 1 ] || complain "expected exit code 1, and got $code"
grep -qF 'linewait: the report is incomplete' err || complain "expected it to say why"
