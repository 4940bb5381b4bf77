#!/bin/sh
# How much of a sample the pipeline gets.
set -eu
. "$(dirname "$0")/helpers.sh"

# A NUL ends a line too, so --lines counts these, and the last needs no line break.
tr '\n' '\0' < log > records
mv records log
examine --lines 30 --time-limit 2s 'sort -z'
row 1 'holding everything +30 +30 +1,500 +1,500'
examine --lines 450 --time-limit 2s 'sort -z'
row 1 'holding everything +450 +450 +22,500 +22,500'
