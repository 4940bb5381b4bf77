# Notes

## Open questions
None.

## Rules that must always hold
README.md's limits give the cases where the program is known to fall short of one.

1. A stage is never called buffered on silence alone. So one that writes each line that it keeps as soon as
   it gets it never is, however many it discards and whatever it prints around them.
2. A stage that lets its lines go by the clock within `--patience` is never called block buffered, whether
   it needs no more input for that or looks at its clock on every line.
3. A stage that was caught keeping even one line back until later input is never called prompt.
4. A stage that has received no input remains unjudged.
5. A buffer size is reported only after repeated flushes agree.
6. Counter differences are given in exact bytes, or not at all.
7. "Waits up to about" is never well short of what the sample would see as a live log.
8. In the pipeline's run, a stage is fed what the stage before it wrote, in order and unchanged.
9. A remedy is only offered if that very command was run and seen to do what its line says, and never if it
   changed output that can be compared.
10. The printed pipeline is the one that the second report describes.
11. Neither a skipped stage nor any stage after it is ever started, whatever the other options.
12. No process of the pipeline outlives the tool.

## Other rules

### Stages
- Each stage runs in its own /bin/sh. So within a pipeline, a stage of several commands, such as
  `cd logs && grep x`, has to be in braces or be an argument of its own.
- A backslash and a line break count as space around a stage. A space that's escaped doesn't.
- A skipped stage has counts of 0, an unknown wait, no listing under `--steps` and no trial of a remedy. It
  still counts as a next stage, so the one before it writes to a pipe even with `--terminal`.
- A stage's error messages aren't shown, apart from the last. One at its close brings no warning.

### Feeding
- A sample's last line gets a line break if it has none.
- Doses go round the sizes from one line up to `--dose`.
- The whole sample is fed at least once, unless `--lines` or `--time-limit` comes first. With `--rate`, it's fed
  twice if a stage writes a burst or stops inside a line. If that stage also discards most lines, and flushes
  within three passes, it's fed 100 times.
- With `--rate`, a stage that may have a timer and isn't the last gets the sample fed at least five times. The
  stages behind it are fed all that it wrote, and one line at a time while they're silent.
- A buffer is watched for five flushes, or for twenty with `--rate`.
- Once 64 MiB is waiting at a joint, the next stage is fed that much and no more.
- A stage that sleeps for `--patience` with a dose unread has its input closed. One that doesn't end after the
  close is stopped, once it has slept for `--patience` or run for `--time-limit`. It can still be caught, at
  the cost of a pause each time that it's run again.
- A stage is slow if it wrote with no new input, and slept with input unread or before a write at its close.
  It isn't closed until it has been still for `--patience`, or `--time-limit` has passed since its last dose.
  If it ended in its first run, it may sleep for `--time-limit` in later ones.

### Counters and output
- The counters count every read and write, including libraries, error messages and temporary files. Where
  they and a stage's pipe disagree, the pipe decides.
- A stage's counters are summed over its processes, from its first dose on. They're unknown if one can't be
  read or is orphaned, or if the sum goes down. A child that nobody waits for is counted only while it lives.
- A last stage that sends nothing down its pipe is only judged by its other writes, less its error messages,
  if none of its processes has two places to write. Standard error isn't one, nor is a device on standard
  output, or a side file that's still unwritten. Some open file must have been written, too. Failing that,
  the stage must have no pipe, socket or eventfd, and either a device on standard output, or a file and no
  writes yet. This goes by its descriptors just before its close, or at an earlier dose if it ends by itself.
  Otherwise its lines out are `unknown`, and `--steps` shows no output.

### Verdicts
- Output within 50 ms of a dose is prompt, and so is output that a stage was busy making.
- Flushes agree if they're within 5% of the middle one.
- A stage that discards its input and prints on a clock, or at the close, is timed or holding everything. The
  tool doesn't look at what the output means.
- A stage that replied to a dose after its first isn't holding everything, however much it prints at the
  close. Unless a further run shows more, it's unjudged.
- A stage that isn't caught, but whose close brings out mostly words of its latest input, is unjudged and not
  prompt, unless that's under half as long as its lines.
- What's left at a timed stage's close is only a summary if it also prints one with no input, and it's at most
  16 bytes longer than that. If not, and it outlasts a pause, the stage is unjudged.
- A stage that raises a doubt wasn't caught. It stays prompt with no wait, it's warned of once, and a remedy
  that leaves the doubt is still offered.
- For the doubt on later input, lines are compared byte for byte, and empty ones are left out. A line is
  written when the last of its text is, whenever its line break comes. What comes in a pause or at the close
  goes with the latest dose.
- For the doubt on an unfinished line, one word of any line of the input is enough, whatever its capitals. It
  has to be left in answer to a dose.

### Further runs
- To be judged, a stage is only run again if that could change its verdict or its timer, and only on stretches
  of the first 64 MiB of its input.
- Up to five writes that follow silent doses are checked. Up to five more are checked for just a line or two,
  so a stage that runs one line behind, as `uniq -c` does, is block buffered. No new write is checked once
  that has taken `--time-limit`.
- Lines that a stage joins into one count as held if the words of two or more come out at the close, and later
  in its write.
- If a stage doesn't take its input again while its writes are checked, it isn't caught, and the report says
  so. If that happens in a search for a timer, the report only says so of a stage that's left prompt.
- To be timed, a stage gets the least of one stretch that leaves it a line to write, and then all of it, each as
  one dose with a pause. Its wait is that of the second. If the first outlasts its pause, the stage isn't timed or
  prompt. With `--rate`, it's then given a kept line over and over, and a discarded one, to see if they put its
  timer off.
- A slow stage is timed on just one line that it keeps, if it will write that alone. Its pauses run from its last
  write.
- A timer that's only checked on input is tried with a line in hand and a pause. The stage then gets a line
  that it discards, and one that it keeps.

### Waits
- A timer that starts again with each line waits for a lull in the log, and has the wait `until closed or full`
  if there's none.
- A timer that's checked on every line has the wait of `--patience` and the time until the next line. If it takes
  a kept line, or if lines that keep coming put it off, the stage gets its buffer's wait. That's
  `until closed or full` if only pauses ever emptied the buffer.
- An input block is only a stage's wait if it lets a lone line out. A filter whose lines all came within three
  doses, over ten writes or more, gets the longest of those waits.
- If a line outlasts a flush, its stage's wait grows by three times the line's age at that flush, but by no more
  whole fillings than that age reaches into. It's only looked for with `--rate`.
- If a buffered stage also wrote during a pause, a write of under half its largest isn't taken to have emptied
  the buffer.
- A stage's wait is timed from the log lines that its input came from, as if no earlier stage held them. A line
  from a timer or an input buffer is placed if its words are part of just one line that it could have come from,
  or have that line in them. Up to three in a row may be left unplaced. Otherwise the lines in a timer's write
  are taken to have come together, and a later wait gets the longest time between its writes on top, up to one
  pass.

### Remedies
- A trial gets all the input that the stage had, even past 64 MiB, and in the same doses. Trials stop at the
  first remedy that's offered as prompt.
- "The lines that it takes to flush" are the figure that a report would give, and 0 can't be halved.
- The output that's compared includes any heading. Standard error and side files aren't compared.
- Output is only taken to differ from run to run if a remedy's differed, and a run with no remedy straight
  afterwards did too.
- If a run for a remedy isn't through its input within `--time-limit`, it's made once more for its output, in
  larger doses and with twice the time.
- A plain command may have settings and redirections before its program's name, which may be quoted. One that
  begins with `exec`, `command`, `eval`, `.`, `!` or a comment isn't plain.
- In the printed pipeline, a stage that a bar beside it would change is put in braces, as `cd logs && cat` is. If
  braces won't do, as when it ends in a comment, it's put in `sh -c '…'`.
- There's only a printed pipeline and a second report if a remedy was offered.
