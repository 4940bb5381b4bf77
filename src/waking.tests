// Stages that only look at their clock when a line arrives: their verdicts, and then their waits.
import ./delay
import ./live { Spacing, estimates, paced_accuracy }
import ./logs { Bunches, Passes, Quiet, bunched, log_line, log_of }
import ./models {
  Capacity, ClockCheck, Decoration, Habit, Model, Pace, Since, filter, for_errors, summary_if,
  verdict_of, verdicts_of,
}
import ./sample { Line, Sample }

test "a timer that's only checked when a line arrives isn't taken for a block buffer" {
  ahead = Model { habit: each(Habit.at_once, Habit.blocks(4096)) }
  found = verdicts_of([ahead, Model { habit: :lazy_timer(100ms) }])[1]
  expect found is :timed_on_input(at_most) and 300ms <= at_most <= 304ms
}

test "a buffer that happens to fill just after each pause is still a block buffer" {
  stage = Model { habit: :whole_lines(each(12..40) * 45) }
  expect verdicts_of([stage]) == [:block_buffered]
}

type ClockLength = Int where 5 <= it <= 300  // milliseconds, up to the whole patience

test "a filter that looks at its clock on every line is never block buffered" (
  length: ClockLength,
  since: Since,
  looks_first: Bool,
  capacity: Capacity,
  bunches: Bunches,
  tail: Quiet,
  pace: Pace,
  summary: Decoration,
  counts_lines: Bool,
) {
  set_time_limit(120s)
  check = ClockCheck { wait: length * 1ms, since, looks_first, room: capacity.size }
  stage = Model {
    habit: :checks_clock(check),
    keeps_only_errors: true,
    work: pace * 1ms,
    summary: summary.text,
    counts_lines,
  }

  found = verdict_of(stage, log_of(bunched(bunches, tail), 4000))
  expect found is not :block_buffered
}

test "a clock is found although its stage holds few lines, and its summary grows" {
  (errors, summary) =
    each((bunched([(1, 1)], 0), Decoration.nothing), (bunched([(143, 5)], 0), Decoration.listing))
  habit = Habit.checks_clock(ClockCheck { wait: 5ms, room: 200 })
  stage = Model { habit, keeps_only_errors: true, summary: summary.text, counts_lines: true }
  expect verdict_of(stage, log_of(errors, 4000)) == :timed_on_input(300ms)
}

test "a timer that's checked on input also waits for the next line" {
  found = delay.total(estimates([Model { habit: :lazy_timer(100ms) }], "1/m"))
  expect found is :up_to(seconds) and 60.3 <= seconds <= 60.31
}

test "a timer that's checked on input waits through an earlier filter's lull" {
  stages: List<Model> = [filter, Model { habit: :lazy_timer(100ms) }]
  errors = bunched([(100, 80)], 300)
  lines: List<Line> = errors.map(is_error => copy log_line(is_error, 0).bytes)
  found = estimates(stages, "1/s", Sample { lines, budget: 5000 })[1]
  expect found is :up_to(seconds) and 400.0 <= seconds <= 410.0
}

type LongClockLength = Int where 100 <= it <= 300  // milliseconds, up to the whole patience

test "a filter that looks at its clock on every line waits for that and one line" (
  length: LongClockLength,
  is_from_oldest: Bool,
  looks_first: Bool,
  capacity: Capacity,
  has_summary: Bool,
  bunches: Bunches,
  tail: Quiet,
  pace: Pace,
  passes: Passes?,
) {
  set_time_limit(120s)
  since: Since = if is_from_oldest { :oldest_line } else { :last_flush }
  check = ClockCheck { wait: length * 1ms, since, looks_first, room: capacity.size }
  summary = summary_if(has_summary)
  stage = Model { ..filter, habit: :checks_clock(check), work: pace * 1ms, summary }
  errors = bunched(bunches, tail)
  found = estimates([stage], "1/s", log_of(errors, (passes else 30) * errors.size + 100))

  // With room for so few, it may have had nothing in hand at the writes that were checked.
  if found == [:up_to(0.0)] and capacity is :few_lines { return }
  expect found is [:up_to(seconds)] and 1.3 <= seconds <= 1.31
}

table Behind | size: Size? {
  nothing    | none
  pairs      | 90
  triples    | 135
  uneven     | 1024
}

test "a stage that looks at its clock on input isn't given a short wait" (
  since: Since,
  hears_all: Bool,
  looks_first: Bool,
  capacity: Capacity,
  behind: Behind,
  is_the_filter: Bool,
  spacing: Spacing,
  bunches: Bunches,
  tail: Quiet,
  pace: Pace,
) {
  set_time_limit(120s)
  check = ClockCheck { wait: 190ms, since, hears_all, looks_first, room: capacity.size }
  checker = Model { habit: :checks_clock(check), then_blocks: behind.size, work: pace * 1ms }
  stages = for_errors(checker, is_the_filter)
  share = paced_accuracy(stages, bunched(bunches, tail), 35ms * spacing) else return

  // A filter with room for few lines may have had none in hand at the writes that were checked.
  expect share >= 0.75 or (share == 0.0 and is_the_filter and capacity is :few_lines)
}

test "a clock check gets no short wait if lines put it off, or a pause helps to let a pair out" {
  (since, room, behind, errors, gap): (Since, Size, Size?, List<Bool>, Duration) = each(
    (:last_kept_line, 4096, 90, [true, true, true, true], 35ms),  // It never fills in the run.
    (:last_kept_line, 200, none, [true], 140ms),
    (:last_line, 1024, 90, [true, false, false], 35ms),
    (:oldest_line, 200, 90, bunched([(10, 9), (9, 2)], 0), 70ms),
    (:last_flush, 200, 90, bunched([(14, 2), (5, 24)], 0), 35ms),
  )
  check = ClockCheck { wait: 190ms, since, room }
  stages: List<Model> = [filter, Model { habit: :checks_clock(check), then_blocks: behind }]
  expect (paced_accuracy(stages, errors, gap) else 1.0) >= 0.75
}
