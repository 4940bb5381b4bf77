#!/bin/sh
# No stage after a skipped one is started.
set -eu
. "$(dirname "$0")/helpers.sh"

write_steady_log
write_page

echo kept > alerts.out
mv log sample.log
linewait --sample sample.log --rate 90/m --skip 2 --remedy --steps \
  'grep ERROR | tee -a log | ./page > alerts.out'
[ "$(cat alerts.out)" = kept ] && [ ! -e log ] || complain "a redirection happened, or tee ran"
pipeline_is 'grep --line-buffered ERROR | tee -a log | ./page > alerts.out'
for in_report in in_first_report in_second_report; do
  $in_report is_skipped 2
  $in_report is_after_skipped 3
  $in_report row 3 'unjudged +0 +0 +0 +0 +unknown'
done

write_steady_log
examine_live --skip 1 'tail -f app.log | grep ERROR | ./page'
is_skipped 1
is_after_skipped 2
is_after_skipped 3
ends_with "The delay can't be estimated."

examine_live --skip 1 --skip 3 'tail -f app.log | grep ERROR | ./page'
is_after_skipped 2
is_skipped 3
