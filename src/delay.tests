import tasks
import ./live { Spacing, estimates, is_well_short, longest_real_wait, paced_accuracy }
import ./logs { Bunches, Errors, Passes, Quiet, bunched, log_line, log_of }
import ./models {
  Capacity, ClockCheck, Clockwork, Habit, Model, Pace, Since, filter, for_errors, summary_if,
}
import ./sample { Line, Sample }
import ./stage { Stage }

test "one buffer's estimate is close to what a live log sees" {
  stages: List<Model> = [
    Model { habit: :at_once, keeps_one_in: each(1, 3) },
    Model { habit: :blocks(each(4096, 8192)), keeps_one_in: each(1, 7) },
  ]

  real = F64(longest_real_wait(stages))
  expect total(estimates(stages, "1/s")) is :up_to(seconds) and real <= seconds <= real * 1.1
}

test "the estimate for several buffers is an upper bound, and not a loose one" {
  stages: List<Model> = [
    Model { habit: :blocks(4096), keeps_one_in: each(1, 3) },
    Model { habit: :blocks(each(1000, 4096)), keeps_one_in: each(1, 3) },
  ]

  real = F64(longest_real_wait(stages))
  expect total(estimates(stages, "1/s")) is :up_to(seconds) and real <= seconds <= real * 2.2
}

test "a timer's delay doesn't depend on the rate" {
  expect estimates([Model { habit: :timer(100ms) }], each("1/d", "1000/s")) == [:up_to(0.1)]
}

test "an unjudged stage adds nothing, and one that holds everything outweighs all" {
  stages: List<Model> = [Model { habit: :at_once, keeps_one_in: 0 }, Model { habit: :blocks(512) }]
  expect estimates(stages, "1/s") == [:unknown, :unknown]
  expect total([:unknown, :unknown]) == :unknown
  expect total([:up_to(2.0), :unknown, :up_to(3.0)]) == :up_to(5.0)
  expect total([:up_to(2.0), :until_closed_or_full, :unknown]) == :until_closed_or_full
}

test "a delay is given in a unit that suits it" {
  described =
    [0.0, 0.0001, 0.25, 90.0, 1200.0, 9000.0, 259_200.0].map(n => Delay.up_to(n).describe())
  expect described == ["none", "1 ms", "250 ms", "90.0 s", "20.0 min", "2.5 h", "3.0 days"]
}

test "a timer that's checked on input also waits for the next line" {
  found = total(estimates([Model { habit: :lazy_timer(100ms) }], "1/m"))
  expect found is :up_to(seconds) and 60.3 <= seconds <= 60.31
}

test "a timer that's checked on input waits through an earlier filter's lull" {
  stages: List<Model> = [filter, Model { habit: :lazy_timer(100ms) }]
  errors = bunched([(100, 80)], 300)
  lines: List<Line> = errors.map(is_error => copy log_line(is_error, 0).bytes)
  found = estimates(stages, "1/s", Sample { lines, budget: 5000 })[1]
  expect found is :up_to(seconds) and 400.0 <= seconds <= 410.0
}

// Plays a live log through one stage, on the clock. It's none if nothing comes out.
fn longest_timed_wait(take stage: Model, errors: [Bool], spacing: Duration) -> Duration? {
  var longest = 0s, oldest: MonotonicTime? = none
  _ = stage.look()  // A tick begins here.
  for now in 0..3 * errors.size + 20 {
    is_error = errors[now % errors.size]
    stage.feed(log_line(is_error, now))
    if is_error { oldest = oldest else Clock.monotonic() }
    for _ in 0..spacing / 35ms {
      _ = tasks.sleep(35ms)
      if not stage.look().output.is_empty() and oldest.take() is some(since) {
        longest = max(longest, Clock.monotonic() - since)
      }
    }
  }

  if stage.sent.is_empty() { none } else { longest }
}

test "a timer's wait is what a live log sees, whether or not more lines put it off" (
  clockwork: Clockwork?,
  hears_all: Bool,
  spacing: Spacing,
  bunches: Bunches,
  tail: Quiet,
) {
  set_time_limit(120s)
  habit =
    clockwork.map(kind => models.timer_of(kind, 190ms)) else Habit.idle_timer(190ms, hears_all)
  stage = Model { ..filter, habit }
  errors = bunched(bunches, tail)
  found =
    estimates([stage], "{1000.0 / F64(35 * spacing)}/s", log_of(errors, 4 * errors.size + 100))
  real = longest_timed_wait(stage, errors, 35ms * spacing) else {
    expect found == [:until_closed_or_full]
    return
  }

  // The live log is only looked at every 35 ms, and a tick may come soon after each of its lines.
  expect found is [:up_to(seconds)]
    and (real - 35ms).float_seconds() <= seconds <= max(real, 200ms).float_seconds()
}

// The second holds just ten lines, so it's often left empty.
table Block | size: Size {
  uneven    | 1024
  even      | 450
}

test "a timer isn't given as the wait of a stage that also has a buffer" (
  clockwork: Clockwork,
  pace: Pace,
  block: Block,
  has_summary: Bool,
  bunches: Bunches,
  tail: Quiet,
  passes: Passes?,
) {
  set_time_limit(120s)
  stage = Model {
    ..filter,
    habit: models.timer_of(clockwork, 200ms),
    work: pace * 1ms,
    then_blocks: block.size,
    summary: summary_if(has_summary),
  }

  expect not is_well_short(stage, bunched(bunches, tail), passes else 30)
}

test "a buffer behind a timer isn't missed, whether it's left with much, little or nothing" {
  (clockwork, work, size, errors) = each(
    (each(Clockwork.all), 0ms, 1024, bunched([(0, 60)], 400)),
    (Clockwork.ticking, 1ms, 1024, bunched([(238, 46)], 13)),
    (Clockwork.after_first, 0ms, 450, bunched([(175, 9)], 234)),
    (Clockwork.delaying, 2ms, 450, bunched([(271, 3)], 290)),  // Its writes look like replies.
  )
  stage = Model { ..filter, habit: models.timer_of(clockwork, 200ms), work, then_blocks: size }
  expect not is_well_short(stage, errors, passes: 10)
}

test "a heartbeat isn't taken to have emptied the buffer beside it" (
  pace: Pace,
  bunches: Bunches,
  tail: Quiet,
  passes: Passes?,
) {
  set_time_limit(120s)
  stage = Model { ..filter, then_blocks: 1024, heartbeat: 200ms, work: pace * 1ms }
  expect not is_well_short(stage, bunched(bunches, tail), passes else 30)
}

test "a lull counts in full, though heartbeats come during it" {
  stage = Model { ..filter, then_blocks: 1024, heartbeat: 200ms, work: 3ms }
  errors = bunched([(305, 56), (296, 55)], 377)
  found = estimates([stage], "1/s", log_of(errors, 10 * errors.size))
  expect found is [:up_to(seconds)] and 700.0 <= seconds <= 900.0  // A live log sees 705.
}

test "a heartbeat isn't the wait of a few lines in a buffer that never filled" {
  stage = Model { ..filter, then_blocks: 1024, heartbeat: 200ms, work: 2ms }
  errors = bunched([(271, 3)], 290)
  expect estimates([stage], "1/s", log_of(errors, 10 * errors.size)) == [:unknown]
}

type Rare = Int where 1 <= it <= 4

test "nor is it if a summary follows them" (count: Rare, quiet: Quiet, length: Errors) {
  summary = "{"-".repeat(length)}\n"
  stage = Model { ..filter, then_blocks: 1024, heartbeat: 200ms, work: 3ms, summary }
  errors = bunched([(quiet, count)], 400)
  found = estimates([stage], "1/s", log_of(errors, errors.size))
  expect found is [:unknown | :until_closed_or_full]
}

test "a flush that comes just after a heartbeat isn't taken for a reply" {
  stage = Model { ..filter, then_blocks: 1024, heartbeat: 200ms }
  expect not is_well_short(stage, bunched([(0, 23)], 0), passes: 1)
}

type ClockLength = Int where 100 <= it <= 300  // milliseconds, up to the whole patience

test "a filter that looks at its clock on every line waits for that and one line" (
  length: ClockLength,
  is_from_oldest: Bool,
  looks_first: Bool,
  capacity: Capacity,
  has_summary: Bool,
  bunches: Bunches,
  tail: Quiet,
  pace: Pace,
  passes: Passes?,
) {
  set_time_limit(120s)
  since: Since = if is_from_oldest { :oldest_line } else { :last_flush }
  check = ClockCheck { wait: length * 1ms, since, looks_first, room: capacity.size }
  summary = summary_if(has_summary)
  stage = Model { ..filter, habit: :checks_clock(check), work: pace * 1ms, summary }
  errors = bunched(bunches, tail)
  found = estimates([stage], "1/s", log_of(errors, (passes else 30) * errors.size + 100))

  // With room for so few, it may have had nothing in hand at the writes that were checked.
  if found == [:up_to(0.0)] and capacity is :few_lines { return }
  expect found is [:up_to(seconds)] and 1.3 <= seconds <= 1.31
}

table Behind | size: Size? {
  nothing    | none
  pairs      | 90
  triples    | 135
  uneven     | 1024
}

test "a stage that looks at its clock on input isn't given a short wait" (
  since: Since,
  hears_all: Bool,
  looks_first: Bool,
  capacity: Capacity,
  behind: Behind,
  is_the_filter: Bool,
  spacing: Spacing,
  bunches: Bunches,
  tail: Quiet,
  pace: Pace,
) {
  set_time_limit(120s)
  check = ClockCheck { wait: 190ms, since, hears_all, looks_first, room: capacity.size }
  checker = Model { habit: :checks_clock(check), then_blocks: behind.size, work: pace * 1ms }
  stages = for_errors(checker, is_the_filter)
  share = paced_accuracy(stages, bunched(bunches, tail), 35ms * spacing) else return

  // A filter with room for few lines may have had none in hand at the writes that were checked.
  expect share >= 0.75 or (share == 0.0 and is_the_filter and capacity is :few_lines)
}

test "nor is it if lines put its timer off, or a pair is let out with the help of a pause" {
  (since, room, behind, errors, gap): (Since, Size, Size?, List<Bool>, Duration) = each(
    (:last_kept_line, 4096, 90, [true, true, true, true], 35ms),  // It never fills in the run.
    (:last_kept_line, 200, none, [true], 140ms),
    (:last_line, 1024, 90, [true, false, false], 35ms),
    (:oldest_line, 200, 90, bunched([(10, 9), (9, 2)], 0), 70ms),
    (:last_flush, 200, 90, bunched([(14, 2), (5, 24)], 0), 35ms),
  )
  check = ClockCheck { wait: 190ms, since, room }
  stages: List<Model> = [filter, Model { habit: :checks_clock(check), then_blocks: behind }]
  expect (paced_accuracy(stages, errors, gap) else 1.0) >= 0.75
}
