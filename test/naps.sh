#!/bin/sh
# A stage that takes 100 ms over each line is timed, wherever it is.
set -eu
. "$(dirname "$0")/helpers.sh"

write_nap
write_steady_log

examine_live 'grep --line-buffered ERROR | ./nap'
is_timed_nap 2

examine_live --lines 100 ./nap
is_timed_nap 1

examine_live 'grep ERROR | ./nap'
is_timed_nap 2
