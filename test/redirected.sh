#!/bin/sh
# A last stage is judged by its other writes if they have just one place to go.
set -eu
. "$(dirname "$0")/helpers.sh"

write_steady_log
write_page

examine_live 'grep ERROR > out.log'
row 1 'block buffered'
says 'It flushes 4,096 bytes at a time'
waits all 18 21 min

examine_live --lines 10000 'grep --line-buffered ERROR > out.log'
row 1 prompt
ends_with "At that rate, a line doesn't wait."

# It only has its file open for a moment.
examine_live --lines 10000 'grep --line-buffered ERROR | ./page'
has_unclear_writes 2

# It has two files.
linewait -s log -r 90/m --lines 2000 'tee a.log b.log > /dev/null'
has_unclear_writes 1
row 1 'unjudged +2,000 +unknown +95,568 +286,704'
ends_with "The delay can't be estimated."

is_judged() {
  examine --lines 4000 --patience 300ms "$2"
  row 1 "$1"
  says "it's judged by its other writes"
}

is_judged 'block buffered' 'cut -c10- > /dev/null'
is_judged 'block buffered' 'grep ERROR >> out.log 2>&1'
is_judged 'block buffered' "mawk '{ print > \"out.log\" }' 2> /dev/null"
is_judged 'block buffered' '{ grep ERROR | cut -c10-; } > out.log'
is_judged 'holding everything' 'sort > out.log'
is_judged prompt 'tee -a out.log > /dev/null'
is_judged prompt 'grep -m 1 ERROR > out.log'
is_judged prompt 'grep --line-buffered -o ERROR > out.log'

# The terminal is this program's, so it's no place for other writes to go.
examine --terminal --lines 1000 '{ cat | grep NOSUCH; }'
has_unclear_writes 1
