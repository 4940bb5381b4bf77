#!/bin/sh
# jq has a switch of its own.
# It's only apart from remedy_switches.sh for time.
set -eu
. "$(dirname "$0")/helpers.sh"

seq 500 | awk '{
  printf "{\"level\":\"%s\",\"msg\":\"request %d took 31 ms\"}\n", ($1 % 20 ? "info" : "error"), $1
}' > log
is_prompt_as "jq -c 'select(.level == \"error\")'" "jq --unbuffered -c 'select(.level == \"error\")'"
