# Reviews

## 2027-01-09, of 0a8a3f3
I ran the built tool on over 100 pipelines: common filters, scripts in perl, Python and node, odd shell
syntax, missing and slow stages, the tool inside itself, extreme options, and samples that are endless,
binary, one line long or have 100 KB lines. On 40 random pipelines and logs with errors in bunches, the
report's wait was 0.9 to 1.9 times that of a separate model of the buffers. `--skip` held in every case: no
skipped stage was started, and bad numbers were refused. Nothing panicked.

Below, sample.log and `./page` are those of TICKET.md, and PYTHONUNBUFFERED is unset.

### Bugs, worst first
**1. A stage that holds lines, and drops them at its close, is called prompt with no warning.** This one
writes errors in batches of five, and has no last flush, which a script behind `tail -f` never needs.

    seq 500 | awk '{ print "10:15:00", ($1 % 500 ? "INFO " : "ERROR"), "checkout: request", $1, "took 31 ms" }' > rare.log
    linewait -s rare.log -r 90/m "perl -ne '\$|=1; push @b, \$_ if /ERROR/; print splice @b if @b == 5'"

- Right: block buffered, or at least unjudged or warned of. A batch's first error waits for 2,000 more
  lines, which is 22 min. Rule 9 rules out far less, and none of its exceptions or README.md's limits
  fits. With `; END { print @b }` added, the live waits are the same, and the report says 27.8 min.
- Did: `prompt`, wait `none`, no paragraph, and "At that rate, a line doesn't wait."
- The same on sample.log for batches of two, three and five (ten is unjudged), and behind
  `grep --line-buffered ERROR` for `mawk -W interactive 'NR>1{print p}{p=$0}'`. And with `--remedy` on
  rare.log, `grep ERROR | sed '$d'` gets "Stage 2 is prompt as: sed -u '$d'" and "a line doesn't wait",
  though each error then waits 5.6 min for the next.

**2. A comment lets a stage of several commands through, and a different pipeline is examined.**

    linewait -s sample.log -r 90/m 'LEVEL=ERROR # what to page on
    grep checkout | grep "$LEVEL"'

- Right: exit 2 with "put braces around a stage that has several commands", as NOTES.md says and as
  happens without the comment. Or else 20.2 min, which is what `grep checkout | grep ERROR` gets.
- Did: exit 0 and "waits up to about 2.0 min", with no warning. Stage 2 ran with no `LEVEL`, and kept every
  line. With `--remedy`, the printed pipeline sets `LEVEL` inside stage 1's `sh -c`, so it too would pass
  every line. Likewise after `cd logs # comment`, stage 2 ran in the wrong folder.

**3. With `--remedy`, a byte that isn't UTF-8 is printed as other bytes, so the pasted pipeline loses lines.**

    LC_ALL=C sed 's/checkout/caf\xe9/' sample.log > latin.log
    linewait -s latin.log -r 90/m --remedy "$(printf 'grep -a caf\351')"

- Right: a printed pipeline that's the one examined (rule 14), and keeps all 500 lines. Or a refusal.
- Did: the remedy line and the pipeline have the bytes f4 8f bb a9 in place of e9. The second report shows
  501 lines in and 501 out, but the printed line, run by /bin/sh on latin.log, writes none.

**4. A remedy that changes the output on the sample itself is offered with no warning.**

    { seq 2000 | awk '{ print "10:15:00", ($1 % 20 ? "INFO " : "ERROR"), "checkout: request", $1, "took 31 ms" }'
      echo '10:15:01 ERROR checkout: out of memory'; } > tail.log
    linewait -s tail.log --remedy "grep checkout | perl -ne '/took/ ? print : warn qq(bad line\n)' 2>&1"

- Right: the remedy is thrown out, or has a warning. README.md says that output is compared on the sample,
  and only warns of "other lines". See rule 13 too.
- Did: "Stage 2 is prompt as: PERLIO=:unix perl …". Stage 2 was fed 1,945 lines of the 2,001, so the last
  one was never compared. On tail.log, "bad line" is in line 1,862 of the typed pipeline's output, and is
  line 2,001 of the printed one's. That change is harmless, but any other in those lines would go unseen too.

**5. A pipeline that ends in `&` has its last stage cut off from its input.**

    linewait -s sample.log -r 90/m --remedy 'grep --line-buffered ERROR | cut -c10- >> alerts.out &'

- Right: stage 2 is block buffered, or the `&` is refused. In /bin/sh, it puts the whole pipeline in the
  background, and `cut` reads grep's lines and holds them.
- Did: stage 2 is unjudged, with "It never read its input. Leave out the log's source, or try more
  --patience" or "It received no input", and no remedy is tried. The closing sentence does say that the
  wait leaves it out.

### For the owner to decide
- **The stages behind a skipped one are started, but can't be judged** (NOTES.md's open question). So they
  can do harm and show nothing. With `--skip 2`, `grep --line-buffered ERROR | tee -a log | ./page > alerts.out`
  started `./page` and emptied alerts.out.
- **`--skip 2 3` takes the 3 for a first stage,** which moves every number on by one. On
  `grep --line-buffered ERROR | tee kept | ./page` it skipped grep, emptied `kept` and started `./page`.
- **A remedy for a stage that writes to a file is offered unchecked,** with README.md's warning. So
  `mawk 'BEGIN{RS="ms"} …' > out` got `-W interactive`, under which mawk ignores RS. The warning isn't
  repeated beside the pipeline that's ready to paste.
- **A stage that can't be run twice may be called prompt,** as `mkdir lock && mawk '/ERROR/{print;fflush()}'`
  was, though it holds a line for 60 s. The report says "a line doesn't wait", and then gives its warning.

## 2027-01-09, a second review, of ba3ebf5
The code is the same as above, so those five bugs stand. I ran about 100 more pipelines, where that review
didn't look: stages in Go and node, stages that pass some lines and hold others, last stages with no standard
output, lines that are cut at a joint, samples with NULs, CRLF, one repeated line or 150,000 lines, and stages
that end early, crash, detach or keep state between runs. Reports stayed the same with `--terminal` on a busy
machine, and when the tool was suspended for 12 s. Sixty stages, a full disk and too few descriptors were all
handled. Nothing panicked.

The true waits below were measured by feeding the pipeline numbered lines, one at a time. sample.log and
rare.log are as above.

### Bugs, worst first
**6. A stage that passes other lines at once, and holds only the errors, is called prompt with no warning.**
This one writes errors in batches of five. Unlike bug 1's, it writes what's left at its close.

    seq 5000 | awk '{ print "10:15:00", ($1 % 1000 ? "INFO " : "ERROR"), "checkout: request", $1, "took 31 ms" }' > five.log
    linewait -s five.log -r 90/m "perl -ne '\$|=1; /ERROR/ ? push @b, \$_ : print; print splice @b if @b == 5; END { print @b }'"

- Right: block buffered, or at least unjudged or warned of. A batch's first error waits for 4,000 lines, or
  44 min. If the other lines are dropped and not passed, the report says 55.6 min. Rule 9 excuses a filter with
  nothing in hand at the checked writes, but this one has an error in hand for four fifths of the run.
  README.md gives that limit for a stage that keeps few lines, and this keeps them all.
- Did: `prompt`, wait `none`, no paragraph, and "At that rate, a line doesn't wait." README.md's advice, here
  `--dose 1 --lines 1000000`, changes nothing.
- The same on sample.log with `| grep --line-buffered ERROR` behind it, and for a stage that holds one error
  for 200 lines. Without `$|=1`, the wait is given as 116.7 s, and `--remedy` says that `PERLIO=:unix` makes the
  stage prompt. Where an error happened to be in hand at the close, the stage was unjudged.

**7. A node script in the last place is called block buffered, with a size, when it holds nothing or even
writes nothing.** This pager writes each error at once. Its timer stands for any that keeps a script alive.

    cat > page.js <<'END'
    require('readline').createInterface({ input: process.stdin })
      .on('line', l => { if (/ERROR/.test(l)) require('fs').appendFileSync('pages.out', l + '\n') })
    setInterval(() => {}, 60000)
    END
    grep -v ERROR sample.log > quiet.log
    linewait -s quiet.log -r 90/m 'node page.js'
    linewait -s rare.log -r 90/m 'node page.js'

- Right: unjudged on quiet.log, where it discards every line. SPEC.md says that such a stage "is never called
  buffered on silence alone" (rule 1). Prompt or unjudged on rare.log (rule 7).
- Did, after 80 to 100 s each: on quiet.log, "block buffered. It flushes 8 bytes at a time: 69 of 69 flushes
  agree", and a wait of 5.2 min. On rare.log, "It flushes 48 bytes at a time", and 5.6 min. Both reports do
  say that it's "judged by its other writes".
- The same on quiet.log with `console.log` in place of the file, in three runs of three. With `| cat` after
  that, it's rightly unjudged. A script that prints its errors once a minute got the 8-byte buffer too, and
  behind `grep --line-buffered ERROR`, a wait of 2.6 to 2.9 h.
- It also goes the other way. A script that prints each error 60 s late wrote nothing in the whole run, and
  got `prompt` and "a line doesn't wait". It had no warning but that it didn't end when its input closed.

**8. A line that waits for its line break is in nobody's wait.** This is the usual awk for joining a stack
trace onto its first line. It ends each line when the next begins, so the last grep holds each error until then.

    linewait -s rare.log -r 90/m 'grep --line-buffered ERROR |
      awk -W interactive '\''/^[0-9]/{printf "\n%s", $0; next} {printf " %s", $0}'\'' | grep --line-buffered checkout'

- Right: a wait of about 5.6 min, since each error comes out 500 lines late, or at least a warning. None of
  rule 9's exceptions fits.
- Did: all three stages prompt, no paragraph, and "At that rate, a line doesn't wait."
- With `END{print ""}` added, it says the same, and then warns that stage 2 may hold lines, for the one byte at
  its close. `--remedy` leads to that very pipeline from the one with no switches. Without the `END`, it says
  "No remedy was found for stage 3", and leaves a plain `grep checkout` with a wait of 8.1 h.

**9. A stage that's orphaned as it starts gets counts of 0, not `unknown`.**

    linewait -s sample.log 'setsid -f grep ERROR'

- Right: `unknown`, as NOTES.md says of an orphaned process, or else 411,816 and 20,616. See rule 4.
- Did: 0 bytes read and 0 written. The harm is small, since the verdict is right, and the paragraph says that
  the counters differ from the pipes.

### For the owner to decide
- **A NUL inside a log line is taken for a line's end,** as NOTES.md says. With one in every third line,
  `sed -u s/a/b/` and `perl -pe '$|=1'` were block buffered, "48 to 49 bytes at a time". With 20,000 at the
  start of sample.log, as logrotate's copytruncate can leave, `grep -a checkout` got a wait of 3.7 h, where
  the sample's real lines make it a minute. Nothing in the report mentions the NULs.
- **A filter that drops repeats only keeps the first pass of the sample,** so its wait is set by `--lines`.
  `perl -ne 'print unless $s{$_}++'` got 18.5 h on sample.log. A live log's lines differ, and would fill its
  buffer in 2 min. README.md's limits don't name this.
- **A sample that's longer than `--lines` is cut without a word,** unless there's a `--rate` and a buffer was
  found. On 150,000 lines whose errors begin at line 120,000, `grep ERROR` got "Try a sample with lines that it
  keeps".
- **A shell loop that batches five errors into a file is called prompt** if it uses `$(…)` on each, with "a line
  doesn't wait" and no warning. README.md lists this limit, but such a loop is a likely last stage.
