#!/bin/sh
# Only the last remedy works for Perl.
# It's only apart from remedy_switches.sh for time.
set -eu
. "$(dirname "$0")/helpers.sh"

write_steady_log
is_prompt_as "perl -ne 'print if /ERROR/'" "PERLIO=:unix perl -ne 'print if /ERROR/'"
