#!/bin/sh
# A remedy mustn't change its stage's output, and has a warning if that can't be compared.
set -eu
. "$(dirname "$0")/helpers.sh"
. "$(dirname "$0")/slow_cases.sh"

write_steady_log

# On so few lines, mawk holds everything.
mawk_keeps_its_records --lines 3000 --patience 500ms

may_be_prompt_as 'grep ERROR > out.log' 'grep --line-buffered ERROR > out.log'

# A remedy is tried on all the input, and compared on all the output, even past 64 MiB. So here are
# 70,000 lines of 1,000 bytes, of which only the last is an error.
awk 'BEGIN { for (n = 1; n <= 70000; n++) printf "%-999s\n", n < 70000 ? "INFO" : "ERROR" }' > log

# With its switch, this changes that line.
printf '#!/bin/sh\n[ "$1" = -u ] && exec stdbuf -oL tr E e\nexec tr E E\n' > sed
chmod +x sed

examine --remedy --lines 70000 --dose 50 --patience 500ms --time-limit 120s ./sed
in_first_report row 1 'block buffered +70,000 +70,000 +70,000,000'
pipeline_is 'stdbuf -oL ./sed'
never_says "$not_compared"
