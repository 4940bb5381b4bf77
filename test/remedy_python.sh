#!/bin/sh
# Python has a switch of its own, but a script that's run by its own name needs a setting.
# It's only apart from remedy_switches.sh for time.
set -eu
. "$(dirname "$0")/helpers.sh"

unset PYTHONUNBUFFERED
cat > only <<'PYTHON'
#!/usr/bin/python3
import sys
for line in sys.stdin:
    if "ERROR" in line: sys.stdout.write(line)
PYTHON
chmod +x only

write_steady_log
is_prompt_as 'python3 only' 'python3 -u only'
is_prompt_as ./only 'PYTHONUNBUFFERED=1 ./only'
