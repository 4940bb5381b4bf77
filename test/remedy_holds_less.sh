#!/bin/sh
# A stage that can't be prompt may still hold less.
# It's only apart from remedy_holding.sh for time.
set -eu
. "$(dirname "$0")/helpers.sh"
. "$(dirname "$0")/slow_cases.sh"

write_steady_log
uniq_holds_less --patience 1s
