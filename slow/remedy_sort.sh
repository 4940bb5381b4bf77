#!/bin/sh
# sort has no remedy, and stays in the pipeline as it is.
set -eu
. "$(dirname "$0")/../test/helpers.sh"

write_steady_log
remedy 'grep ERROR | sort'
in_first_report ends_with 'Stage 1 is prompt as: grep --line-buffered ERROR' \
  'No remedy was found for stage 2.' ''
pipeline_is 'grep --line-buffered ERROR | sort'
in_second_report says 'A line waits until the input closes'
