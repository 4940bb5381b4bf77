import ./delay { Delay }
import ./live { accuracy, estimates, longest_real_wait, stages_of }
import ./logs { Bunches, Quiet, bunched, log_of }
import ./models { Clockwork, Model, Pace, buffer, examine, filter, relay }
import ./rate { Rate }
import ./steps { Dose }

test "the longest time for some records is found wherever it is, even round the sample's end" {
  arrivals = Timeline { times: [0, 30, 31, 32, 50, 51] }
  expect arrivals.longest(2, 1, 5) == 19
  expect arrivals.longest(9, 1, 4) == 20  // There aren't that many.
  expect arrivals.longest_anywhere(2, sample_lines: 100) == 80
}

test "a timer's lines that can't be placed may be out by its longest time between writes" {
  history = [Size(10), 70, 20].flat_map(records => [
    Step { cause: :dose(Dose { records, bytes: 10 * records }) },
    Step { cause: :pause(1s), output: 6, records: 1 },
  ])

  expect of_log(100).through(Trace { history, records_out: 3 }, 3).uncertainty == 70
}

table Wording | around: (Text, Text) | prints_last: Size? {
  whole       | ("", "")             | none
  cut         | ("", "")             | 42
  stamped     | ("alert: ", "")      | none
  ruled_off   | ("", "-----\n")      | none
}

// The wait of the last stage, which is a buffer, where the first is a filter with this habit.
fn wait_behind(first: Model, between: List<Model>, errors: [Bool], passes: Size) -> Delay {
  stages = [first] + between + [buffer]
  estimates(stages, "1/s", log_of(errors, passes * errors.size))[stages.size - 1]
}

test "a buffer waits about as long behind a timer as behind a prompt filter" (
  clockwork: Clockwork,
  pace: Pace,
  wording: Wording,
  has_relay: Bool,
  bunches: Bunches,
  tail: Quiet,
) {
  set_time_limit(120s)
  errors = bunched(bunches, tail)
  prompt = Model { ..filter, around: wording.around, prints_last: wording.prints_last }
  timed = Model { ..prompt, habit: models.timer_of(clockwork, 200ms), work: pace * 1ms }
  between: List<Model> = if has_relay { [relay] } else { [] }
  :up_to(expected) = wait_behind(prompt, between, errors, 30) else return
  real = F64(longest_real_wait([prompt, buffer], errors, 30 * errors.size))
  expect wait_behind(timed, between, errors, 30) is :up_to(seconds)
    and 0.95 * real <= seconds <= 1.25 * expected
}

test "a buffer gets all of a timer's lines, though it has shown its size before the lull" {
  timed = Model { ..filter, habit: :timer(200ms) }
  errors = bunched([(0, 80), (0, 80)], 400)
  between = each(List<Model>(), [relay])
  expect wait_behind(timed, between, errors, 30) is :up_to(seconds) and 420.0 <= seconds <= 450.0
}

test "behind a timer whose lines can't be placed, the wait errs long and is known to" (
  clockwork: Clockwork,
  pace: Pace,
  bunches: Bunches,
  tail: Quiet,
) {
  set_time_limit(120s)
  errors = bunched(bunches, tail)
  habit = models.timer_of(clockwork, 200ms)

  // Its lines are as long as the log's, and are all alike.
  timed = Model { ..filter, habit, work: pace * 1ms, around: ("!".repeat(44), ""), prints_last: 0 }
  if wait_behind(filter, [], errors, 30) is not :up_to(_) { return }
  real = F64(longest_real_wait([filter, buffer], errors, 30 * errors.size))
  expect wait_behind(timed, [], errors, 30) is :at_most(seconds) and seconds >= 0.95 * real
}

test "behind a timer whose input was only partly kept, the wait errs long and is known to" {
  errors = bunched([(0, 80), (0, 80)], 400)
  var stages: List<Model> = [Model { ..filter, habit: :timer(200ms) }, buffer]
  traces = examine(edit stages, log_of(errors, 5 * errors.size), most_bytes: 40_000)
  found = delay.of_stages(traces, errors.size, Rate.read("1/s") else panic("it's valid"))
  expect found[1] is :at_most(seconds) and seconds >= 420.0
}

test "errors in an input block reach the next buffer when they were logged" {
  errors = bunched([(0, 10)], 162)
  share = accuracy(stages_of(:input_then_output), errors, 3 * errors.size)
  expect share is some(known) and known >= 0.95
}
