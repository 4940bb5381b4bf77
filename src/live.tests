// Plays a log through simulated stages as if it were live, to compare the estimate with.
import tasks
import ./delay { Delay }
import ./logs { log_line, log_of, ten_lines }
import ./models { Model, buffer, examine, filter, relay }
import ./rate { Rate }
import ./sample { Sample }
import ./stage { Stage }

pub fn estimates(
  take stages: List<Model>,
  log_rate: Str,
  log: Sample = ten_lines(20_000),
) -> List<Delay> {
  traces = examine(edit stages, log)
  delay.of_stages(
    traces,
    log.lines.size,
    Rate.read(log_rate) else panic("the test's rate is valid"),
  )
}

fn whole_lines(bytes: [u8]) -> [u8] { bytes[..bytes.find_last('\n').map(last => last + 1) else 0] }

// Plays a live log, with each stage joined directly to the next, and returns the longest that a
// line took to get through, in lines. Each line has the time at which it was written. `errors` says
// which lines are errors, over and over. Only a stage with a clock needs the `spacing` between
// them.
pub fn longest_real_wait(
  take stages: List<Model>,
  errors: [Bool] = [false],
  lines: Size = 5000,
  spacing: Duration = 0s,
) -> Int {
  var longest = 0, shown: Size = 0
  for now in 0..lines {
    if spacing > 0s { _ = tasks.sleep(spacing) }
    stages[0].feed(log_line(errors[now % errors.size], now))
    for at in 1..stages.size {
      arrived = copy whole_lines(stages[at - 1].sent)[stages[at].received.size..]
      stages[at].feed(arrived)
    }

    fresh = whole_lines(stages[stages.size - 1].sent)[shown..]
    for time in fresh.words().filter_map(word => word.last_items(42).parse_digits(10)) {
      longest = max(longest, now - Int(time))
    }

    shown += fresh.size
  }

  longest
}

pub const buffered_filter = Model { habit: :blocks(1024), keeps_only_errors: true }
pub const reading_filter = Model { habit: :reads_blocks(2048), keeps_only_errors: true }

pub type Layout = alone | first | middle | last | two_buffers | input | input_then_output

pub table stages_of(layout: Layout) -> List<Model> {
  :alone             => [buffered_filter]
  :first             => [buffered_filter, relay]
  :middle            => [relay, filter, buffer, relay]
  :last              => [filter, Model { habit: :at_once, keeps_one_in: 2 }, buffer]
  :two_buffers       => [buffered_filter, Model { habit: :blocks(1500) }]
  :input             => [reading_filter]
  :input_then_output => [reading_filter, buffer]
}

// Returns the estimate, as a share of the wait that a live log sees. It's none if there isn't one
// for every stage.
pub fn accuracy(stages: List<Model>, errors: [Bool], budget: Size) -> F64? {
  delays = estimates(stages, "1/s", log_of(errors, budget))
  (:up_to(seconds) | :at_most(seconds)) = delay.total(delays) else return none
  if delays.any(wait => wait is :unknown) { return none }

  // A stage that kept no line for two doses of this run may be called prompt, as README.md says.
  if seconds == 0.0 and longest_real_wait(stages, errors, budget) < 10 { return none }
  seconds / F64(longest_real_wait(stages, errors, max(budget, 30 * errors.size)))
}

// The last stage's estimate, as a share of the wait in a live log whose lines are `gap` apart. It's
// none if there's no figure, or if no line waits.
pub fn paced_accuracy(stages: List<Model>, errors: [Bool], gap: Duration) -> F64? {
  found = estimates(stages, "{1.0 / gap.float_seconds()}/s", log_of(errors, 30 * errors.size))
  (:up_to(seconds) | :at_most(seconds)) = found[stages.size - 1] else return none
  live = stages.map(stage => Model { ..stage, work: 0s })
  real = gap * longest_real_wait(live, errors, 30 * errors.size, gap)
  if real == 0s { none } else { seconds / real.float_seconds() }
}

// Whether the estimate for a filter that has a buffer is well short of that buffer's real wait. A
// stage that's given no figure isn't.
pub fn is_well_short(stage: Model, errors: [Bool], passes: Size) -> Bool {
  found = estimates([stage], "1/s", log_of(errors, passes * errors.size))[0]
  untimed = Model { ..stage, habit: :at_once, work: 0s, heartbeat: none }
  real = longest_real_wait([untimed], errors, 30 * errors.size)
  found is :up_to(seconds) | :at_most(seconds) and seconds < 0.75 * F64(real)
}

// The time between a live log's lines. It's in units of 35 ms, so that no gap is just the timer's
// length.
pub type Spacing = Int where 1 <= it <= 8
