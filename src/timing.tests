// Stages that write by the clock: their verdicts, and then their waits.
import tasks
import ./live { Spacing, estimates, is_well_short }
import ./logs { Bunches, Passes, Quiet, bunched, log_line, log_of }
import ./models {
  Clockwork, Decoration, Habit, Model, Pace, filter, last_trace, summary_if, verdict_of,
  verdicts_of,
}

type TimerLength = Int where 100 <= it <= 290  // milliseconds, and within the patience

test "a filter with a timer is timed, wherever its lines are and however fast it's fed" (
  clockwork: Clockwork,
  length: TimerLength,
  bunches: Bunches,
  tail: Quiet,
  pace: Pace,
) {
  set_time_limit(120s)
  wait = length * 1ms
  habit = models.timer_of(clockwork, wait)
  stage = Model { habit, keeps_only_errors: true, work: pace * 1ms }
  errors = bunched(bunches, tail)
  found = verdict_of(stage, log_of(errors, 4000))
  expect found is :timed(measured) and (measured - wait).abs() <= 10ms
}

test "a stage whose lines come out with no more input is never block buffered" (
  clockwork: Clockwork,
  length: TimerLength,
  bunches: Bunches,
  pace: Pace,
  summary: Decoration,
) {
  set_time_limit(120s)
  habit = models.timer_of(clockwork, length * 1ms)
  stage = Model { habit, keeps_only_errors: true, work: pace * 1ms, summary: summary.text }
  found = verdict_of(stage, log_of(bunched(bunches, 400), 2000))

  // It's holding everything if the summary is nearly all that it writes.
  expect found is :timed(_) | :unjudged(_)
    or (found is :holding_everything and summary.text.size > 500)
}

test "a timer is found although its batches fill just before it goes off, or fill exactly" {
  (errors, work) = each(
    (bunched([(44, 18), (60, 1)], 1), 2ms),
    (bunched([(40, 5)], 66), 1ms),
    (bunched([(10, 10)], 400), 1ms),
  )
  stage = Model { habit: :capped_timer(100ms, 20), keeps_only_errors: true, work }
  found = verdict_of(stage, log_of(errors, 4000))
  expect found is :timed(wait) and 100ms <= wait <= 104ms
}

test "a stage that delays each line is timed, although its writes follow other doses" {
  (errors, wait, work) = each(
    (bunched([(13, 7), (21, 3), (5, 9)], 9), 254ms, 1ms),
    (bunched([(1, 1), (65, 1), (398, 1)], 2), 215ms, 2ms),
  )
  stage = Model { habit: :delays(wait), keeps_only_errors: true, work }
  found = verdict_of(stage, log_of(errors, 4000))
  expect found is :timed(measured) and wait <= measured <= wait + 4ms
}

test "a timer is measured although its stage ends with a short summary" {
  habit = models.timer_of(each(Clockwork.all), 200ms)
  stage = Model { habit, keeps_only_errors: true, summary: "done\n" }
  trace = last_trace([stage], log_of(bunched([(90, 30)], 200), 2000))
  expect trace.finding is :timer(found) and 200ms <= found.wait <= 204ms
}

test "a timer behind another timer is measured apart from it" {
  timer = Model { habit: :timer(100ms), keeps_one_in: 3 }
  found = verdicts_of([Model { habit: :at_once, keeps_one_in: 3 }, timer, timer])
  expect found == [:prompt, :timed(100ms), :timed(100ms)]
}

// Plays a live log through one stage, on the clock. It's none if nothing comes out.
fn longest_timed_wait(take stage: Model, errors: [Bool], spacing: Duration) -> Duration? {
  var longest = 0s, oldest: MonotonicTime? = none
  _ = stage.look()  // A tick begins here.
  for now in 0..3 * errors.size + 20 {
    is_error = errors[now % errors.size]
    stage.feed(log_line(is_error, now))
    if is_error { oldest = oldest else Clock.monotonic() }
    for _ in 0..spacing / 35ms {
      _ = tasks.sleep(35ms)
      if not stage.look().output.is_empty() and oldest.take() is some(since) {
        longest = max(longest, Clock.monotonic() - since)
      }
    }
  }

  if stage.sent.is_empty() { none } else { longest }
}

test "a timer's wait is what a live log sees, whether or not more lines put it off" (
  clockwork: Clockwork?,
  hears_all: Bool,
  spacing: Spacing,
  bunches: Bunches,
  tail: Quiet,
) {
  set_time_limit(120s)
  habit =
    clockwork.map(kind => models.timer_of(kind, 190ms)) else Habit.idle_timer(190ms, hears_all)
  stage = Model { ..filter, habit }
  errors = bunched(bunches, tail)
  found =
    estimates([stage], "{1000.0 / F64(35 * spacing)}/s", log_of(errors, 4 * errors.size + 100))
  real = longest_timed_wait(stage, errors, 35ms * spacing) else {
    expect found == [:until_closed_or_full]
    return
  }

  // The live log is only looked at every 35 ms, and a tick may come soon after each of its lines.
  expect found is [:up_to(seconds)]
    and (real - 35ms).float_seconds() <= seconds <= max(real, 200ms).float_seconds()
}

// The second holds just ten lines, so it's often left empty.
table Block | size: Size {
  uneven    | 1024
  even      | 450
}

test "a timer isn't given as the wait of a stage that also has a buffer" (
  clockwork: Clockwork,
  pace: Pace,
  block: Block,
  has_summary: Bool,
  bunches: Bunches,
  tail: Quiet,
  passes: Passes?,
) {
  set_time_limit(120s)
  stage = Model {
    ..filter,
    habit: models.timer_of(clockwork, 200ms),
    work: pace * 1ms,
    then_blocks: block.size,
    summary: summary_if(has_summary),
  }

  expect not is_well_short(stage, bunched(bunches, tail), passes else 30)
}

test "a buffer behind a timer isn't missed, whether it's left with much, little or nothing" {
  (clockwork, work, size, errors) = each(
    (each(Clockwork.all), 0ms, 1024, bunched([(0, 60)], 400)),
    (Clockwork.ticking, 1ms, 1024, bunched([(238, 46)], 13)),
    (Clockwork.after_first, 0ms, 450, bunched([(175, 9)], 234)),
    (Clockwork.delaying, 2ms, 450, bunched([(271, 3)], 290)),  // Its writes look like replies.
  )
  stage = Model { ..filter, habit: models.timer_of(clockwork, 200ms), work, then_blocks: size }
  expect not is_well_short(stage, errors, passes: 10)
}
