#!/bin/sh
# Node's threads wake each other with writes, which aren't a script's output.
set -eu
. "$(dirname "$0")/helpers.sh"

cat > page.js <<'JS'
require('readline').createInterface({ input: process.stdin })
  .on('line', l => { if (/ERROR/.test(l)) require('fs').appendFileSync('pages.out', l + '\n') })
setInterval(() => {}, 60000)
JS
cat > late.js <<'JS'
require('readline').createInterface({ input: process.stdin })
  .on('line', l => { if (/ERROR/.test(l)) setTimeout(() => console.log(l), 60000) })
JS
sed 's/setTimeout.*60000)/console.log(l)/' late.js > at_once.js

write_steady_log
examine_live --lines 1000 '/usr/bin/node late.js'
row 1 unjudged
ends_with "The delay can't be estimated."

sed -i /ERROR/d log
for output in '' '> out.log'; do
  examine_live --lines 10000 "/usr/bin/node page.js $output"
  row 1 unjudged
  never_says 'It flushes'
done

write_rare_log
for stage in page.js 'at_once.js > out.log'; do
  examine_live --lines 10000 "/usr/bin/node $stage"
  has_unclear_writes 1
done

# What comes through the pipe is output, whatever else the script writes.
examine_live --lines 10000 '/usr/bin/node at_once.js'
row 1 'prompt +10,000 +20'
