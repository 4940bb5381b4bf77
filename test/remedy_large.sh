#!/bin/sh
# A remedy is tried on all the input, and compared on all the output, even past 64 MiB.
set -eu
. "$(dirname "$0")/helpers.sh"

# 70,000 lines of 1,000 bytes, of which only the last is an error.
awk 'BEGIN { for (n = 1; n <= 70000; n++) printf "%-999s\n", n < 70000 ? "INFO" : "ERROR" }' > log

# With its switch, this changes that line.
printf '#!/bin/sh\n[ "$1" = -u ] && exec stdbuf -oL tr E e\nexec tr E E\n' > sed
chmod +x sed

examine --remedy --lines 70000 --dose 50 --patience 500ms --time-limit 120s ./sed
in_first_report row 1 'block buffered +70,000 +70,000 +70,000,000'
pipeline_is 'stdbuf -oL ./sed'
never_says "$not_compared"
