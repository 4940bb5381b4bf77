# Notes

## Open questions
None.

## Rules that must always hold
1. A stage that discards lines is never called buffered on silence alone.
2. A buffer size is reported only after repeated flushes agree.
3. A stage that has received no input remains unjudged.
4. Counter differences are given in exact bytes, or not at all.
5. A stage is fed what the stage before it wrote, in order and unchanged.
6. No process of the pipeline outlives the tool.
7. A stage that writes each line it keeps as soon as it gets it is never called buffered, however many
   it discards and whatever it prints around them.
8. A stage that was caught keeping even one line back until later input is never called prompt. One that's
   only in doubt for its output wasn't caught.
9. "Waits up to about" is never well short of what the sample would see as a live log. The limits in
   README.md give the exceptions: a filter with nothing in hand at the checked writes, a prompt stage
   whose output doesn't show that it holds lines, a line that waits for its line break, two buffers that are
   slow to get out of step, and a stage that's too slow for `--rate`. A prompt stage that's in doubt gets a
   warning, and no wait.
10. A stage whose lines always come out within `--patience`, with no more input, is never called block
    buffered.
11. A filter that looks at its clock on every line, and flushes if a time within `--patience` has passed,
    is never called block buffered. The limits in README.md give the exception: one that also flushes
    every few lines, has a summary that grows, and writes lines that are all alike or go to a file.
12. A remedy is only offered if that very command was run, and seen to do what its line says.
13. Where output can be compared, a remedy that changed it is never offered.
14. The printed pipeline is the one that the second report describes.
15. Neither a skipped stage nor any stage after it is ever started, whatever the other options.

## Other rules
- The counters in /proc count every read and write, including libraries, error messages and temporary
  files. Where they and a stage's pipe disagree, the pipe decides.
- Each stage runs in its own /bin/sh. So within a pipeline, a stage of several commands, such as
  `cd logs && grep x`, has to be in braces or be an argument of its own.
- A line ends at a line break or a NUL. A sample's last line gets a line break if it has none.
- Doses go round the sizes from one line up to `--dose`. The whole sample is fed at least once, unless
  `--lines` or `--time-limit` comes first. With `--rate`, it's fed twice if a stage writes a burst or
  stops inside a line. If that stage also discards most lines, and flushes within three passes, it's fed
  100 times.
- A buffer is watched for five flushes, or for twenty with `--rate`.
- If a line outlasts a flush, its stage's wait grows by three times the line's age at that flush, but by
  no more whole fillings than that age reaches into. It's only looked for with `--rate`.
- An input block is only a stage's wait if it lets a lone line out. A filter whose lines all came within
  three doses, over ten writes or more, gets the longest of those waits.
- With `--rate`, the stages behind one that may have a timer are fed all that it wrote, and one line
  at a time while they're silent.
- Flushes agree if they're within 5% of the middle one. A step of several writes isn't a flush,
  and nor is one whole line.
- Output within 50 ms of a dose is prompt, and so is output that a stage was busy making.
- A stage that discards its input and prints on a clock, or at the close, is timed or holding
  everything. The tool doesn't look at what the output means.
- A stage that replied to any dose after its first isn't holding everything, however much it prints at
  the close. It's unjudged.
- To be judged, a stage is only run again if that could change its verdict or its timer, and only on the
  first 64 MiB of its input. No new write is checked once that has taken `--time-limit`. If it doesn't
  take its input again, it isn't caught, and the report says so.
- Rule 5 is about the pipeline's run. A stage that's run again gets stretches of the same input. To be
  timed, it gets the least of one stretch that leaves it a line to write, and then all of it, each as
  one dose. Its wait is that of the second. If the first outlasts a pause, it isn't timed or prompt.
  With `--rate`, it's then given a kept line over and over, and a discarded one, to see if they put
  its timer off.
- A timer that's only checked on input is tried with a line that the stage discards, and then one that it
  keeps. If it takes the second, or if lines that keep coming put it off, the stage gets its buffer's
  wait. That's `until closed or full` if only pauses ever emptied the buffer.
- A stage is slow if it wrote with no new input, and slept with input unread or before a write at its
  close. It isn't closed until it has been still for `--patience`, or `--time-limit` has passed since its
  last dose. It's timed on just one line that it keeps, if it will write that alone.
- A stage's wait is timed from the log lines that its input came from, as if no earlier stage held
  them. A line from a timer or an input buffer is placed if its words are part of just one line that
  it could have come from, or have that line in them. Up to three in a row may be left unplaced.
  Otherwise the lines in a timer's write are taken to have come together, and a later wait gets the
  longest time between its writes on top, up to one pass.
- If a buffered stage also wrote during a pause, a write of under half its largest isn't taken to have
  emptied the buffer.
- What's left at a timed stage's close is only a summary if it also prints one with no input, and it's at
  most 16 bytes longer than that. If not, and it outlasts a pause, the stage is unjudged.
- A stage that isn't caught, but whose close brings out mostly words of its latest input, is unjudged
  and not prompt, unless that's under half as long as its lines.
- Lines that a stage joins into one count as held if the words of two or more come out at the close,
  and later in its write.
- For the doubt on later input, lines are compared byte for byte, and empty ones are left out. A line is
  written when the last of its text is, whenever its line break comes. What comes in a pause or at the close
  goes with the latest dose.
- For the doubt on an unfinished line, one word of any line of the input is enough, whatever its capitals.
  A skipped stage counts as a next stage.
- A stage's counters are summed over its processes, from its first dose on. They're unknown if one
  can't be read or is orphaned, or if the sum goes down. A child that nobody waits for is counted only
  while it lives.
- A last stage that sends nothing down its pipe is only judged by its other writes, less its error messages,
  if none of its processes has two places to write. Standard error isn't one, nor is a device on standard
  output, or a side file that's still unwritten. Some open file must have been written, too. Failing that,
  the stage must have no pipe, socket or eventfd, and either a device on standard output, or a file and no
  writes yet. This goes by its descriptors just before its close, or at an earlier dose if it ends by itself.
  Otherwise it's unjudged, its lines out are `unknown`, and `--steps` shows no output.
- A stage's error messages aren't shown, apart from the last. One at its close brings no warning.
- A stage that sleeps for `--patience` with a dose unread has its input closed. One that doesn't end
  after the close is stopped, once it has slept for `--patience` or run for `--time-limit`. It can still
  be caught, at the cost of a pause each time that it's run again. A slow stage that ended in its first
  run may sleep for `--time-limit` in later ones.
- Once 64 MiB is waiting at a joint, the next stage is fed that much and no more.
- A stage that fails is described in the report, and doesn't change the exit code.
- A remedy's trial gets all the input that the stage had, even past 64 MiB, and in the same doses. "The
  lines that it takes to flush" are the figure that a report would give, and 0 can't be halved. Trials
  stop at the first remedy that's offered as prompt.
- The output that's compared is all of standard output, with any heading. Standard error and side files
  aren't compared.
- Output is only taken to differ from run to run if a remedy's differed, and a run with no remedy straight
  afterwards did too. A remedy whose output was the very same gets no warning, unless it went to a file.
- If a run for a remedy isn't through its input within `--time-limit`, it's made once more for its output,
  in larger doses and with twice the time. If that's cut short too, the remedy is thrown out.
- A plain command may have settings and redirections before its program's name, which may be quoted. One
  that begins with `exec`, `command`, `eval`, `.`, `!` or a comment isn't plain.
- A backslash and a line break count as space around a stage. A space that's escaped doesn't.
- In the printed pipeline, a stage that a bar beside it would change is put in braces, as `cd logs && cat`
  is. If braces won't do, as when it ends in a comment, it's put in `sh -c '…'`.
- The stage before a skipped one isn't the last, so it writes to a pipe even with `--terminal`.
- A skipped stage is written into the printed pipeline like any other, in braces if it needs them.
