# Notes

## Open questions
- SPEC.md says that a stage is classified by its counters in /proc. Those count every read and write,
  including libraries, error messages and temporary files. So the tool also sits at each joint of the
  pipeline, and where the two disagree, what came through the joint counts as the stage's output.
- A buffer that never fills can't be told from a stage that holds everything. Such a stage is
  reported as holding everything, with the size of buffer that would look the same.

## Rules that must always hold
1. A stage that discards lines is never called buffered on silence alone.
2. A buffer size is reported only after repeated flushes agree.
3. A stage that has received no input remains unjudged.
4. Counter differences are given in exact bytes, or not at all.
5. A stage is fed what the stage before it wrote, in order and unchanged.
6. No process of the pipeline outlives the tool.
