#!/bin/sh
# What a skipped stage means for the stages on each side of it.
set -eu
. "$(dirname "$0")/helpers.sh"

write_page

# No line goes round it, so what a skipped filter would have discarded reaches nobody.
examine --rate 90/m --steps --skip 2 'cat | grep ERROR | tee -a seen'
row 1 prompt
is_skipped 2
is_after_skipped 3
[ ! -e seen ] || complain "stage 3 was started"

examine --rate 90/m --skip 1 './page | cat'
is_skipped 1
is_after_skipped 2
ends_with '' "The delay can't be estimated."

# The terminal is the skipped stage's, so grep still writes to a pipe.
examine --terminal --lines 5000 --skip 2 'grep ERROR | ./page'
row 1 'block buffered'
is_skipped 2

# A stage is known by its number, and not by its text.
examine --skip 2 cat cat
row 1 prompt
is_skipped 2
