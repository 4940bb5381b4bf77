#!/bin/sh
# Stages that don't read, don't end, or leave processes behind.
set -eu
. "$(dirname "$0")/helpers.sh"

examine 'echo $$ > source.pid; exec tail -f log' cat
row 1 unjudged
row 2 'prompt +10 +10'
says 'It never read its input.'
is_gone source.pid || complain "the source is still running"

examine --time-limit 1s yes 'sed -u 5q' no-such-program
row 1 unjudged
row 2 prompt
row 3 unjudged
says 'It exited with status 127.'
says 'no-such-program: not found'

examine 'setsid sleep 60 > /dev/null 2>&1 & echo $! > daemon.pid; exec cat'
row 1 prompt
is_gone daemon.pid || complain "the daemon is still running"

# A stage that doesn't end when its input closes can still be caught holding lines.
examine --lines 2000 "{ mawk '/ERROR/ { print; fflush() }'; exec sleep 60; }"
row 1 'block buffered'
says "It didn't end when its input closed"

for signal in TERM KILL; do
  rm -f stage.pid
  "$PROGRAM" --sample log --patience 60s 'sleep 60 & echo $! > stage.pid; wait' > out 2> err &
  tool=$!
  eventually test -s stage.pid
  kill -s $signal $tool
  wait $tool 2> /dev/null || true
  eventually is_gone stage.pid
done
