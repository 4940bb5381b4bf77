#!/bin/sh
# A stage that writes far more than the next one reads.
set -eu
. "$(dirname "$0")/helpers.sh"

# 100 different lines of 1 MiB each.
flood='perl -e '\''printf "%01048575d\n", $_ for 1 .. 100'\'
sh -c "$flood" > written

# The second stage only reads once the first has written it all. Only its first run saves that.
examine --lines 1 --patience 3s --time-limit 120s \
  "read -r line; $flood; touch flooded" \
  'until [ -e flooded ]; do sleep 0.1; done; [ -e received ] && exec cat; exec cat > received'

size=$(wc -c < received)
[ "$size" -gt $((64 << 20)) ] && [ "$size" -lt $((80 << 20)) ] || complain "it was fed $size bytes"
cmp -n "$size" written received || complain "it wasn't fed the start of what was written"
