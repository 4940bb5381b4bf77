# Notes

## Open questions
- SPEC.md says that a stage is classified by its counters in /proc. Those count every read and write,
  including libraries, error messages and temporary files. So the tool also sits at each joint of the
  pipeline, and where the two disagree, what came through the joint counts as the stage's output.
- A buffer that never fills can't be told from a stage that holds everything. Such a stage is
  reported as holding everything, with the size of buffer that would look the same.
- SPEC.md doesn't say which delay to estimate. It's the longest wait, with lines arriving evenly, and
  the stages' waits are added up. With several buffers that's an upper bound.

## Rules that must always hold
1. A stage that discards lines is never called buffered on silence alone.
2. A buffer size is reported only after repeated flushes agree.
3. A stage that has received no input remains unjudged.
4. Counter differences are given in exact bytes, or not at all.
5. A stage is fed what the stage before it wrote, in order and unchanged.
6. No process of the pipeline outlives the tool.

## Other rules
- Each stage runs in its own /bin/sh. So within a pipeline, a stage of several commands, such as
  `cd logs && grep x`, has to be in braces or be an argument of its own.
- A line ends at a line break or a NUL. A sample's last line gets a line break if it has none.
- Doses go round the sizes from one line up to `--dose`. The whole sample is fed at least once, unless
  `--lines` or `--time-limit` comes first.
- Flushes agree if they're within 5% of the middle one. A step of several writes isn't a flush.
- Output within 50 ms of a dose is prompt, and so is output that a stage was busy making.
- A stage that discards its input and prints on a clock, or at the close, is timed or holding
  everything. The tool doesn't look at what the output says.
- A stage's counters are summed over its processes, from its first dose on. They're unknown if one
  can't be read or is orphaned, or if the sum goes down. A child that nobody waits for is counted only
  while it lives.
- A last stage that sends nothing down its pipe is judged by its other writes, less its error messages.
  A stage's error messages aren't shown, apart from the last.
- A stage that sleeps for `--patience` with a dose unread has its input closed. One that doesn't end
  after the close is stopped, once it has slept for `--patience` or run for `--time-limit`.
- Once 64 MiB is waiting at a joint, the next stage is fed that much and no more.
- A stage that fails is described in the report, and doesn't change the exit code.
