#!/bin/sh
# The pipeline can be pasted, whatever parts it was given in.
set -eu
. "$(dirname "$0")/helpers.sh"

# A stage that needs no remedy is written as $2, in the middle of the pipeline.
is_joined_as() {
  remedy_briefly 'grep ERROR' "$1" 'cut -c3- # last'
  case $(cat out) in
    *"  grep --line-buffered ERROR | $2 | stdbuf -oL cut -c3- # last"*) ;;
    *) complain "expected it to be joined as: $2" ;;
  esac
  in_second_report row 3 prompt
  pastes_like 'grep ERROR | cut -c3-'
}

is_joined_as ' { cat;  } ' '{ cat;  }'
is_joined_as 'cd / && cat' '{ cd / && cat; }'
is_joined_as 'cat || echo failed' '{ cat || echo failed; }'
is_joined_as '! cat' '{ ! cat; }'
is_joined_as 'cat;' "sh -c 'cat;'"
is_joined_as "cat # it's a comment" "sh -c 'cat # it'\\''s a comment'"
is_joined_as 'true # first
cat' '{ true # first
cat; }'

# A comment after a remedy mustn't hide the later stages either.
remedy_briefly 'grep ERROR # errors' cat
says_line 'Stage 1 is prompt as: grep --line-buffered ERROR # errors'
pipeline_is "sh -c 'grep --line-buffered ERROR # errors' | cat"
