// Stages that only look at their clock when a line arrives.
import ./logs { Bunches, Quiet, bunched, log_of }
import ./models {
  Capacity, ClockCheck, Decoration, Habit, Model, Pace, Since, verdict_of, verdicts_of,
}

test "a timer that's only checked when a line arrives isn't taken for a block buffer" {
  ahead = Model { habit: each(Habit.at_once, Habit.blocks(4096)) }
  found = verdicts_of([ahead, Model { habit: :lazy_timer(100ms) }])[1]
  expect found is :timed_on_input(at_most) and 300ms <= at_most <= 304ms
}

test "a buffer that happens to fill just after each pause is still a block buffer" {
  stage = Model { habit: :whole_lines(each(12..40) * 45) }
  expect verdicts_of([stage]) == [:block_buffered]
}

type ClockLength = Int where 5 <= it <= 300  // milliseconds, up to the whole patience

test "a filter that looks at its clock on every line is never block buffered" (
  length: ClockLength,
  since: Since,
  looks_first: Bool,
  capacity: Capacity,
  bunches: Bunches,
  tail: Quiet,
  pace: Pace,
  summary: Decoration,
  counts_lines: Bool,
) {
  set_time_limit(120s)
  check = ClockCheck { wait: length * 1ms, since, looks_first, room: capacity.size }
  stage = Model {
    habit: :checks_clock(check),
    keeps_only_errors: true,
    work: pace * 1ms,
    summary: summary.text,
    counts_lines,
  }

  found = verdict_of(stage, log_of(bunched(bunches, tail), 4000))
  expect found is not :block_buffered
}

test "a clock is found although its stage holds few lines, and its summary grows" {
  (errors, summary) =
    each((bunched([(1, 1)], 0), Decoration.nothing), (bunched([(143, 5)], 0), Decoration.listing))
  habit = Habit.checks_clock(ClockCheck { wait: 5ms, room: 200 })
  stage = Model { habit, keeps_only_errors: true, summary: summary.text, counts_lines: true }
  expect verdict_of(stage, log_of(errors, 4000)) == :timed_on_input(300ms)
}
