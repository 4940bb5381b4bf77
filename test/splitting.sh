#!/bin/sh
# A pipeline is split where the shell would split it.
set -eu
. "$(dirname "$0")/helpers.sh"

has_stages() {
  examine --lines 20 --patience 200ms "$2"
  count=$(grep -cE '^[0-9]+  ' out)
  [ "$count" = "$1" ] || complain "expected $1 stages, but found $count"
}

has_stages 3 'cat|cat | cat'
has_stages 2 "grep -E 'INFO|ERROR' | grep -E \"0|1\""
has_stages 2 'grep -E INFO\|ERROR | cat'
has_stages 2 '{ false || cat; } | cat >| copy'
has_stages 2 'grep -v "a;b" 2>&1 |
  cat;'
has_stages 1 'false || cat'
has_stages 2 'while read -r x; do case $x in a|b) ;; *) echo "$x" | cat;; esac; done | cat'
has_stages 2 'grep "$(echo INFO | cat)" | cat'
has_stages 1 'cat # | touch commented'
[ ! -e commented ] || complain "a comment was run"

for bad in 'touch ran |' '| touch ran' "touch ran | grep 'a" 'touch ran | | cat' '' \
  'cd / && cat | touch ran' 'cat | cat; touch ran'; do
  is_refused "$bad"
  [ ! -e ran ] || complain "part of it was run"
done
