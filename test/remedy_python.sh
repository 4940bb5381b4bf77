#!/bin/sh
# Python has a switch of its own.
set -eu
. "$(dirname "$0")/helpers.sh"

write_only
write_steady_log
is_prompt_as 'python3 only' 'python3 -u only'
