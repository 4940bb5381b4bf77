#!/bin/sh
# A remedy isn't offered if it changes the output or the exit status, can't be run or does nothing.
set -eu
. "$(dirname "$0")/helpers.sh"

# Makes ./grep, which runs $1 with the switch, and is plain grep without it.
write_grep() {
  printf '#!/bin/sh\n[ "$1" = ERROR ] && exec grep ERROR\n%s\n' "$1" > grep
  chmod +x grep
}

for harm in 'grep "$@"; exit 3' 'echo; grep "$@"' 'grep "$@"; printf x' 'exec no-such-program'; do
  write_grep "$harm"
  remedy_briefly './grep ERROR'
  says_line 'Stage 1 is prompt as: stdbuf -oL ./grep ERROR'
  never_says "$not_compared"
done

# Standard error isn't output.
write_grep 'echo note >&2; grep "$@"'
remedy_briefly './grep ERROR'
says_line 'Stage 1 is prompt as: ./grep --line-buffered ERROR'

# Here there's no stdbuf.
mkdir bin
ln -s "$(command -v cut)" bin
remedy_briefly 'PATH=bin cut -c10-'
ends_with 'No remedy was found for stage 1.'

# This holds the end of a line, and no remedy changes that.
write_steady_log
examine --remedy --patience 500ms 'grep --line-buffered ERROR | xargs -n 3'
row 2 'block buffered'
ends_with 'No remedy was found for stage 2.'
