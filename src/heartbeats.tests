// Stages that print a line by the clock, and keep the log's lines in a buffer.
import ./live { estimates, is_well_short }
import ./logs { Bunches, Errors, Passes, Quiet, bunched, log_of, numbered }
import ./models { Model, Pace, filter, verdict_of }

test "a buffer beside a heartbeat isn't timed, however little is left in it at the close" {
  stage = Model { habit: :blocks(1024), heartbeat: 200ms, work: 1ms }
  expect verdict_of(stage, numbered(500, budget: each(92..96))) == :block_buffered
}

test "a heartbeat isn't taken to have emptied the buffer beside it" (
  pace: Pace,
  bunches: Bunches,
  tail: Quiet,
  passes: Passes?,
) {
  set_time_limit(120s)
  stage = Model { ..filter, then_blocks: 1024, heartbeat: 200ms, work: pace * 1ms }
  expect not is_well_short(stage, bunched(bunches, tail), passes else 30)
}

test "a lull counts in full, though heartbeats come during it" {
  stage = Model { ..filter, then_blocks: 1024, heartbeat: 200ms, work: 3ms }
  errors = bunched([(305, 56), (296, 55)], 377)
  found = estimates([stage], "1/s", log_of(errors, 10 * errors.size))
  expect found is [:up_to(seconds)] and 700.0 <= seconds <= 900.0  // A live log sees 705.
}

test "a flush that comes just after a heartbeat isn't taken for a reply" {
  stage = Model { ..filter, then_blocks: 1024, heartbeat: 200ms }
  expect not is_well_short(stage, bunched([(0, 23)], 0), passes: 1)
}

test "a heartbeat isn't the wait of a few lines in a buffer that never filled" {
  stage = Model { ..filter, then_blocks: 1024, heartbeat: 200ms, work: 2ms }
  errors = bunched([(271, 3)], 290)
  expect estimates([stage], "1/s", log_of(errors, 10 * errors.size)) == [:unknown]
}

type Rare = Int where 1 <= it <= 4

test "a heartbeat isn't the wait of a few buffered lines that a summary follows" (
  count: Rare,
  quiet: Quiet,
  length: Errors,
) {
  summary = "{"-".repeat(length)}\n"
  stage = Model { ..filter, then_blocks: 1024, heartbeat: 200ms, work: 3ms, summary }
  errors = bunched([(quiet, count)], 400)
  found = estimates([stage], "1/s", log_of(errors, errors.size))
  expect found is [:unknown | :until_closed_or_full]
}
