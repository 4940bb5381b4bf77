#!/bin/sh
# A remedy has a warning if its stage's output goes to a file.
set -eu
. "$(dirname "$0")/helpers.sh"

write_steady_log
may_be_prompt_as 'grep ERROR > out.log' 'grep --line-buffered ERROR > out.log'
