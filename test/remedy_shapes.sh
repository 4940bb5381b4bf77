#!/bin/sh
# A remedy goes where the shell would find the program's name.
set -eu
. "$(dirname "$0")/helpers.sh"

becomes() {
  remedy_briefly "$1"
  case $(cat out) in
    *"Stage 1 is prompt as: $2

With remedies, the pipeline is:
  $2

"*) ;;
    *) complain "expected it to be prompt as: $2" ;;
  esac
}

becomes "  A='x y' B=\$(echo a; echo b) C=\\  grep   -e ERROR  " \
  "A='x y' B=\$(echo a; echo b) C=\\  grep --line-buffered   -e ERROR"
becomes '2> /dev/null A=1 3>&2 cut -c10-' '2> /dev/null A=1 3>&2 stdbuf -oL cut -c10-'
becomes '"$(dirname /usr/bin/x)/grep" ERROR\ ' '"$(dirname /usr/bin/x)/grep" --line-buffered ERROR\ '
becomes 'grep -E "ERROR|a;b" 2>&1 # note' 'grep --line-buffered -E "ERROR|a;b" 2>&1 # note'
becomes 'expand;' 'stdbuf -oL expand;'
becomes ' \
  sed -n "
    /ERROR/p" \
' 'sed -u -n "
    /ERROR/p"'

# None of these is one plain command.
for stage in '(grep ERROR)' 'true && grep ERROR' 'if true; then grep ERROR; fi' '! grep ERROR' \
  'exec grep ERROR' 'true # first
grep ERROR'; do
  becomes "$stage" "stdbuf -oL sh -c '$stage'"
done
