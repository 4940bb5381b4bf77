#!/bin/sh
# Trials and the second report use the same options as the first.
set -eu
. "$(dirname "$0")/helpers.sh"

write_steady_log
remedy --terminal 'grep ERROR | cut -c10-'
in_first_report ends_with '' 'Stage 1 is prompt as: grep --line-buffered ERROR' ''
pipeline_is 'grep --line-buffered ERROR | cut -c10-'
ends_with "At that rate, a line doesn't wait."

# Only the last stage's trials have the terminal. These switches only work with one.
printf '#!/bin/sh\n[ "$1" != ERROR ] && [ -t 1 ] && exec grep "$@"\ngrep ERROR | cat\n' > grep
chmod +x grep
remedy_briefly --terminal --steps './grep ERROR | ./grep ERROR'
pipeline_is 'stdbuf -oL ./grep ERROR | ./grep --line-buffered ERROR'
in_first_report says 'Steps of stage 2:'
in_second_report says 'Steps of stage 2:'
