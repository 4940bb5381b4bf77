// Stages that write by the clock.
import ./logs { Bunches, Quiet, bunched, log_of }
import ./models { Clockwork, Decoration, Model, Pace, last_trace, verdict_of, verdicts_of }

type TimerLength = Int where 100 <= it <= 290  // milliseconds, and within the patience

test "a filter with a timer is timed, wherever its lines are and however fast it's fed" (
  clockwork: Clockwork,
  length: TimerLength,
  bunches: Bunches,
  tail: Quiet,
  pace: Pace,
) {
  set_time_limit(120s)
  wait = length * 1ms
  habit = models.timer_of(clockwork, wait)
  stage = Model { habit, keeps_only_errors: true, work: pace * 1ms }
  errors = bunched(bunches, tail)
  found = verdict_of(stage, log_of(errors, 4000))
  expect found is :timed(measured) and (measured - wait).abs() <= 10ms
}

test "a stage whose lines come out with no more input is never block buffered" (
  clockwork: Clockwork,
  length: TimerLength,
  bunches: Bunches,
  pace: Pace,
  summary: Decoration,
) {
  set_time_limit(120s)
  habit = models.timer_of(clockwork, length * 1ms)
  stage = Model { habit, keeps_only_errors: true, work: pace * 1ms, summary: summary.text }
  found = verdict_of(stage, log_of(bunched(bunches, 400), 2000))

  // It's holding everything if the summary is nearly all that it writes.
  expect found is :timed(_) | :unjudged(_)
    or (found is :holding_everything and summary.text.size > 500)
}

test "a timer is found although its batches fill just before it goes off, or fill exactly" {
  (errors, work) = each(
    (bunched([(44, 18), (60, 1)], 1), 2ms),
    (bunched([(40, 5)], 66), 1ms),
    (bunched([(10, 10)], 400), 1ms),
  )
  stage = Model { habit: :capped_timer(100ms, 20), keeps_only_errors: true, work }
  found = verdict_of(stage, log_of(errors, 4000))
  expect found is :timed(wait) and 100ms <= wait <= 104ms
}

test "a stage that delays each line is timed, although its writes follow other doses" {
  (errors, wait, work) = each(
    (bunched([(13, 7), (21, 3), (5, 9)], 9), 254ms, 1ms),
    (bunched([(1, 1), (65, 1), (398, 1)], 2), 215ms, 2ms),
  )
  stage = Model { habit: :delays(wait), keeps_only_errors: true, work }
  found = verdict_of(stage, log_of(errors, 4000))
  expect found is :timed(measured) and wait <= measured <= wait + 4ms
}

test "a timer is measured although its stage ends with a short summary" {
  habit = models.timer_of(each(Clockwork.all), 200ms)
  stage = Model { habit, keeps_only_errors: true, summary: "done\n" }
  trace = last_trace([stage], log_of(bunched([(90, 30)], 200), 2000))
  expect trace.finding is :timer(found) and 200ms <= found.wait <= 204ms
}

test "a timer behind another timer is measured apart from it" {
  timer = Model { habit: :timer(100ms), keeps_one_in: 3 }
  found = verdicts_of([Model { habit: :at_once, keeps_one_in: 3 }, timer, timer])
  expect found == [:prompt, :timed(100ms), :timed(100ms)]
}
