#!/bin/sh
# Stages that write to more than their pipe.
set -eu
. "$(dirname "$0")/helpers.sh"

examine 'grep ERROR >> alerts'
row 1 'block buffered'
says 'It flushes 4,096 bytes at a time'
says "it's judged by its other writes"

examine --lines 1000 'grep --line-buffered ERROR > alerts'
row 1 'prompt +1,000 +unknown +50,000 +5,000'

# A side log that's written at once doesn't hide the buffer.
examine '{ tee copy | grep ERROR; }'
row 1 'block buffered'
says 'It flushes 4,096 bytes at a time'
says 'Its counters differ from its pipes'

# Error messages aren't output.
examine --lines 1000 "perl -ne 'warn qq(skipped\n)'"
row 1 'unjudged +1,000 +0 +50,000 +8,000'
says 'Its last message was: skipped'

write_steady_log
examine_live 'grep ERROR >&2'
row 1 unjudged
says 'nothing came out on standard output'
says "standard error isn't judged"
never_says 'It wrote nothing'
never_says 'Try a sample'

examine_live 'grep NOSUCH'
says 'It wrote nothing'
never_says 'standard error'

# A process that's orphaned takes its counts along.
examine --lines 20 'read -r line; (read -r line < log; sleep 5 > /dev/null & sleep 0.3); exec cat'
says 'Its counters are unknown'
