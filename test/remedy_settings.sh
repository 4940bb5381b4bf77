#!/bin/sh
# A remedy goes after a stage's settings.
set -eu
. "$(dirname "$0")/helpers.sh"

write_steady_log
is_prompt_as 'LC_ALL=C /usr/bin/grep ERROR' 'LC_ALL=C /usr/bin/grep --line-buffered ERROR'
is_prompt_as 'LC_ALL=C tr a-z A-Z' 'LC_ALL=C stdbuf -oL tr a-z A-Z'
