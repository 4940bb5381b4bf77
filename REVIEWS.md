# Reviews

## 2027-01-09, of 0a8a3f3
I ran the built tool on over 100 pipelines: common filters, scripts in perl, Python and node, odd shell
syntax, missing and slow stages, the tool inside itself, extreme options, and samples that are endless,
binary, one line long or have 100 KB lines. On 40 random pipelines and logs with errors in bunches, the
report's wait was 0.9 to 1.9 times that of a separate model of the buffers. `--skip` held in every case: no
skipped stage was started, and bad numbers were refused. Nothing panicked.

Below, sample.log and `./page` are those of TICKET.md, and PYTHONUNBUFFERED is unset.

### Bugs, worst first
**1. A stage that holds lines, and drops them at its close, is called prompt with no warning.** This one
writes errors in batches of five, and has no last flush, which a script behind `tail -f` never needs.

    seq 500 | awk '{ print "10:15:00", ($1 % 500 ? "INFO " : "ERROR"), "checkout: request", $1, "took 31 ms" }' > rare.log
    linewait -s rare.log -r 90/m "perl -ne '\$|=1; push @b, \$_ if /ERROR/; print splice @b if @b == 5'"

- Right: block buffered, or at least unjudged or warned of. A batch's first error waits for 2,000 more
  lines, which is 22 min. Rule 9 rules out far less, and none of its exceptions or README.md's limits
  fits. With `; END { print @b }` added, the live waits are the same, and the report says 27.8 min.
- Did: `prompt`, wait `none`, no paragraph, and "At that rate, a line doesn't wait."
- The same on sample.log for batches of two, three and five (ten is unjudged), and behind
  `grep --line-buffered ERROR` for `mawk -W interactive 'NR>1{print p}{p=$0}'`. And with `--remedy` on
  rare.log, `grep ERROR | sed '$d'` gets "Stage 2 is prompt as: sed -u '$d'" and "a line doesn't wait",
  though each error then waits 5.6 min for the next.

**2. A comment lets a stage of several commands through, and a different pipeline is examined.**

    linewait -s sample.log -r 90/m 'LEVEL=ERROR # what to page on
    grep checkout | grep "$LEVEL"'

- Right: exit 2 with "put braces around a stage that has several commands", as NOTES.md says and as
  happens without the comment. Or else 20.2 min, which is what `grep checkout | grep ERROR` gets.
- Did: exit 0 and "waits up to about 2.0 min", with no warning. Stage 2 ran with no `LEVEL`, and kept every
  line. With `--remedy`, the printed pipeline sets `LEVEL` inside stage 1's `sh -c`, so it too would pass
  every line. Likewise after `cd logs # comment`, stage 2 ran in the wrong folder.

**3. With `--remedy`, a byte that isn't UTF-8 is printed as other bytes, so the pasted pipeline loses lines.**

    LC_ALL=C sed 's/checkout/caf\xe9/' sample.log > latin.log
    linewait -s latin.log -r 90/m --remedy "$(printf 'grep -a caf\351')"

- Right: a printed pipeline that's the one examined (rule 14), and keeps all 500 lines. Or a refusal.
- Did: the remedy line and the pipeline have the bytes f4 8f bb a9 in place of e9. The second report shows
  501 lines in and 501 out, but the printed line, run by /bin/sh on latin.log, writes none.

**4. A remedy that changes the output on the sample itself is offered with no warning.**

    { seq 2000 | awk '{ print "10:15:00", ($1 % 20 ? "INFO " : "ERROR"), "checkout: request", $1, "took 31 ms" }'
      echo '10:15:01 ERROR checkout: out of memory'; } > tail.log
    linewait -s tail.log --remedy "grep checkout | perl -ne '/took/ ? print : warn qq(bad line\n)' 2>&1"

- Right: the remedy is thrown out, or has a warning. README.md says that output is compared on the sample,
  and only warns of "other lines". See rule 13 too.
- Did: "Stage 2 is prompt as: PERLIO=:unix perl …". Stage 2 was fed 1,945 lines of the 2,001, so the last
  one was never compared. On tail.log, "bad line" is in line 1,862 of the typed pipeline's output, and is
  line 2,001 of the printed one's. That change is harmless, but any other in those lines would go unseen too.

**5. A pipeline that ends in `&` has its last stage cut off from its input.**

    linewait -s sample.log -r 90/m --remedy 'grep --line-buffered ERROR | cut -c10- >> alerts.out &'

- Right: stage 2 is block buffered, or the `&` is refused. In /bin/sh, it puts the whole pipeline in the
  background, and `cut` reads grep's lines and holds them.
- Did: stage 2 is unjudged, with "It never read its input. Leave out the log's source, or try more
  --patience" or "It received no input", and no remedy is tried. The closing sentence does say that the
  wait leaves it out.

### For the owner to decide
- **The stages behind a skipped one are started, but can't be judged** (NOTES.md's open question). So they
  can do harm and show nothing. With `--skip 2`, `grep --line-buffered ERROR | tee -a log | ./page > alerts.out`
  started `./page` and emptied alerts.out.
- **`--skip 2 3` takes the 3 for a first stage,** which moves every number on by one. On
  `grep --line-buffered ERROR | tee kept | ./page` it skipped grep, emptied `kept` and started `./page`.
- **A remedy for a stage that writes to a file is offered unchecked,** with README.md's warning. So
  `mawk 'BEGIN{RS="ms"} …' > out` got `-W interactive`, under which mawk ignores RS. The warning isn't
  repeated beside the pipeline that's ready to paste.
- **A stage that can't be run twice may be called prompt,** as `mkdir lock && mawk '/ERROR/{print;fflush()}'`
  was, though it holds a line for 60 s. The report says "a line doesn't wait", and then gives its warning.
