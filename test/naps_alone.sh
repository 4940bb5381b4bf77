#!/bin/sh
# A stage that takes 100 ms over each line is timed, although it can't take the whole sample in time.
# It's only apart from naps.sh for time.
set -eu
. "$(dirname "$0")/helpers.sh"

write_nap
write_steady_log
examine_live --time-limit 8s ./nap
says 'Its feeding was cut short'
is_timed_nap 1

# This takes as long over the lines that it discards, which an error needn't wait for.
sed -i 's|print }|print if /ERROR/ }|' nap
examine_live --lines 70 ./nap
is_timed_nap 1
