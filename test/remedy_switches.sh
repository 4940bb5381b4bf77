#!/bin/sh
# A program's own switch is tried first.
set -eu
. "$(dirname "$0")/helpers.sh"

write_steady_log
is_prompt_as 'sed -n /ERROR/p' 'sed -u -n /ERROR/p'
is_prompt_as "mawk '/ERROR/'" "mawk -W interactive '/ERROR/'"
