#!/bin/sh
# Stages that discard lines aren't blamed for their silence.
set -eu
. "$(dirname "$0")/helpers.sh"

examine 'grep --line-buffered ERROR'
row 1 prompt

examine "perl -ne '\$| = 1; print if /ERROR/; END { print qq(done\n) }'"
row 1 prompt

examine --lines 2000 'grep --line-buffered -B 20 ^0100'
row 1 unjudged

examine --lines 1000 'grep FATAL' sort
row 1 'unjudged +1,000 +0 +50,000 +0'
row 2 'unjudged +0 +0'
says 'It received no input.'
