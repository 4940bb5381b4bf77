#!/bin/sh
# mawk's switch makes it prompt, but changes what it writes if records aren't lines.
set -eu
. "$(dirname "$0")/../test/helpers.sh"

write_steady_log
remedy "mawk -v RS=' ' '/ERROR/'"
says_line "Stage 1 holds less as: stdbuf -oL mawk -v RS=' ' '/ERROR/'"
never_says interactive
in_first_report waits all 2.1 48 h
in_second_report waits all 50 120 s
