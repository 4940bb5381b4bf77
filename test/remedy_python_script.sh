#!/bin/sh
# A Python script that's run by its own name needs a setting.
set -eu
. "$(dirname "$0")/helpers.sh"

write_only
write_steady_log
is_prompt_as ./only 'PYTHONUNBUFFERED=1 ./only'
