#!/bin/sh
# Nothing is started if --skip names no stage, or the skipped stage isn't a whole command.
set -eu
. "$(dirname "$0")/helpers.sh"

write_steady_log
write_page

for number in 0 3 last; do is_refused --rate 90/m --skip "$number" './page | cat'; done
is_refused --rate 90/m --skip 2 --skip 3 ./page cat
is_refused --rate 90/m --skip 2 "./page | grep 'ERROR"
never_paged
