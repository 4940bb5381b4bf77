#!/bin/sh
# No process of a stage that's run again outlives the tool, however that run ends.
set -eu
. "$(dirname "$0")/helpers.sh"

write_timers

# Runs the command $1 the first time, and $2 after that. Each run leaves a daemon that ignores TERM.
cat > stage <<'SH'
trap '' TERM
setsid sleep 60 < /dev/null > /dev/null 2>&1 &
echo $! $$ >> pids
if [ "$(wc -l < pids)" = 1 ]; then eval "$1"; else eval "$2"; fi
SH

was_run_again() { [ -e pids ] && [ "$(wc -l < pids)" -ge 2 ]; }

leaves_nothing() {
  rm -f pids
  examine --lines 2000 --rate 90/m "sh stage '$1' '$2'"
  was_run_again || complain "it was only run once"
  is_gone pids || complain "some of these are still running: $(cat pids)"
}

leaves_nothing 'grep ERROR' 'grep ERROR'
row 1 'block buffered'

leaves_nothing 'grep ERROR' 'exec sleep 60'
says "It didn't take its input when it was run again"

leaves_nothing 'grep ERROR' 'exit 1'
says "It didn't take its input when it was run again"

# This never reads, and never rests.
rm pids
examine --lines 2000 --time-limit 2s "sh stage 'grep --line-buffered ERROR' 'while :; do :; done'"
says "It didn't take its input when it was run again"
is_gone pids || complain "some of these are still running: $(cat pids)"

# This doesn't end when its input closes.
leaves_nothing 'grep ERROR' 'grep ERROR; exec sleep 60'
row 1 'block buffered'

sed -i 's/alarm 1/Time::HiRes::alarm(0.3)/g; s/^\$| = 1;/use Time::HiRes; &/' batch
leaves_nothing ./batch ./batch
row 1 timed

# The tool is stopped while the second run is at work.
for signal in TERM HUP KILL; do
  rm -f pids
  examined="$signal during a second run"
  "$PROGRAM" --sample log --lines 2000 --patience 1s \
    "sh stage 'grep ERROR' 'while :; do sleep 0.1; done'" > out 2> err &
  tool=$!
  eventually was_run_again
  kill -s $signal $tool
  if wait $tool 2> /dev/null; then complain "it ended before the signal"; fi
  eventually is_gone pids
done
