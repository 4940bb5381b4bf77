#!/bin/sh
# A group gets its remedy in a shell of its own.
set -eu
. "$(dirname "$0")/helpers.sh"

write_steady_log
is_prompt_as "{ grep 'ERROR c' | cut -c10-; }" \
  "stdbuf -oL sh -c '{ grep '\\''ERROR c'\\'' | cut -c10-; }'"
pastes_like 'grep ERROR | cut -c10-'

remedy 'cd . && grep ERROR' 'cut -c10-'
pipeline_is "stdbuf -oL sh -c 'cd . && grep ERROR' | stdbuf -oL cut -c10-"
pastes_like 'grep ERROR | cut -c10-'
[ "$(wc -l < pasted)" = 25 ] || complain "expected 25 lines"
