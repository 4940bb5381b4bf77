#!/bin/sh
# mawk's switch makes it prompt, but changes what it writes if records aren't lines.
set -eu
. "$(dirname "$0")/helpers.sh"

# On so few lines it holds everything. slow/remedy_changed_output.sh has the usual number.
write_steady_log
remedy --lines 3000 --patience 500ms "mawk -v RS=' ' '/ERROR/'"
says_line "Stage 1 holds less as: stdbuf -oL mawk -v RS=' ' '/ERROR/'"
never_says interactive
in_second_report waits all 50 120 s
