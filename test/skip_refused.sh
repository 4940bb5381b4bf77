#!/bin/sh
# Nothing is started if --skip names no stage, or the skipped stage isn't a whole command.
set -eu
. "$(dirname "$0")/helpers.sh"

write_steady_log
write_page

is_refused() {
  examined="$*"
  code=0
  "$PROGRAM" --sample log --rate 90/m "$@" > out 2> err || code=$?
  [ "$code" = 2 ] && [ -s err ] && [ ! -s out ] || complain "expected it to be refused, and got $code"
  never_paged
}

for number in 0 3 last; do is_refused --skip "$number" './page | cat'; done
is_refused --skip 2 --skip 3 ./page cat
is_refused --skip 2 "./page | grep 'ERROR"
