import tasks
import ./live {
  Layout, Spacing, accuracy, buffered_filter, estimates, is_well_short, longest_real_wait,
  paced_accuracy, reading_filter, stages_of,
}
import ./logs { Bunches, Errors, Passes, Quiet, bunched, log_line, log_of }
import ./models {
  Capacity, ClockCheck, Clockwork, Habit, Model, Pace, Since, buffer, examine, filter, for_errors,
  relay, summary_if,
}
import ./sample { Line, Sample }
import ./stage { Stage }

test "one buffer's estimate is close to what a live log sees" {
  stages: List<Model> = [
    Model { habit: :at_once, keeps_one_in: each(1, 3) },
    Model { habit: :blocks(each(4096, 8192)), keeps_one_in: each(1, 7) },
  ]

  real = F64(longest_real_wait(stages))
  expect total(estimates(stages, "1/s")) is :up_to(seconds) and real <= seconds <= real * 1.1
}

test "the estimate for several buffers is an upper bound, and not a loose one" {
  stages: List<Model> = [
    Model { habit: :blocks(4096), keeps_one_in: each(1, 3) },
    Model { habit: :blocks(each(1000, 4096)), keeps_one_in: each(1, 3) },
  ]

  real = F64(longest_real_wait(stages))
  expect total(estimates(stages, "1/s")) is :up_to(seconds) and real <= seconds <= real * 2.2
}

test "a timer's delay doesn't depend on the rate" {
  expect estimates([Model { habit: :timer(100ms) }], each("1/d", "1000/s")) == [:up_to(0.1)]
}

test "an unjudged stage adds nothing, and one that holds everything outweighs all" {
  stages: List<Model> = [Model { habit: :at_once, keeps_one_in: 0 }, Model { habit: :blocks(512) }]
  expect estimates(stages, "1/s") == [:unknown, :unknown]
  expect total([:unknown, :unknown]) == :unknown
  expect total([:up_to(2.0), :unknown, :up_to(3.0)]) == :up_to(5.0)
  expect total([:up_to(2.0), :until_closed_or_full, :unknown]) == :until_closed_or_full
}

test "a delay is given in a unit that suits it" {
  described =
    [0.0, 0.0001, 0.25, 90.0, 1200.0, 9000.0, 259_200.0].map(n => Delay.up_to(n).describe())
  expect described == ["none", "1 ms", "250 ms", "90.0 s", "20.0 min", "2.5 h", "3.0 days"]
}

test "a timer that's checked on input also waits for the next line" {
  found = total(estimates([Model { habit: :lazy_timer(100ms) }], "1/m"))
  expect found is :up_to(seconds) and 60.3 <= seconds <= 60.31
}

test "the estimate is never well short of a live log, wherever the buffer is" (
  bunches: Bunches,
  tail: Quiet,
  layout: Layout,
  passes: Passes?,
) {
  set_time_limit(120s)
  errors = bunched(bunches, tail)
  budget = (passes else 30) * errors.size
  if accuracy(stages_of(layout), errors, budget) is some(share) { expect share >= 0.75 }
}

test "one incident's estimate is close, wherever it is in the sample" {
  before = each(0, 200, 400)
  layout = each(Layout.alone, Layout.middle, Layout.last)
  errors = bunched([(before, 80), (0, 80)], 400 - before)
  budget = each(1, 30) * errors.size
  expect accuracy(stages_of(layout), errors, budget) is some(share) and 0.9 <= share <= 1.15
}

test "a buffer that takes several passes to fill waits through the lull of each" {
  errors = bunched([(0, 8)], 33)
  expect accuracy(stages_of(:middle), errors, 3 * errors.size) is some(share) and share >= 0.95
}

test "a timer that's checked on input waits through an earlier filter's lull" {
  stages: List<Model> = [filter, Model { habit: :lazy_timer(100ms) }]
  errors = bunched([(100, 80)], 300)
  lines: List<Line> = errors.map(is_error => copy log_line(is_error, 0).bytes)
  found = estimates(stages, "1/s", Sample { lines, budget: 5000 })[1]
  expect found is :up_to(seconds) and 400.0 <= seconds <= 410.0
}

test "so does a filter's own buffer" {
  errors = bunched([(0, 3), (29, 7)], 0)
  expect accuracy(stages_of(:alone), errors, 3 * errors.size) is some(share) and share >= 0.95
}

test "what's left at the close waits through the start of the next pass" {
  errors =
    each(bunched([(0, 23), (11, 1)], 0), bunched([(37, 36)], 21), bunched([(26, 58), (22, 11)], 0))
  expect accuracy(stages_of(:alone), errors, errors.size) is some(share) and share >= 0.95
}

test "a bunch that nearly fills a buffer is fed until one filling spans two lulls" {
  errors = each(bunched([(0, 5), (31, 6)], 0), bunched([(100, 22)], 300))
  share = accuracy(stages_of(:alone), errors, 100 * errors.size)
  expect share is some(known) and 0.95 <= known <= 1.05
}

test "a line in an input buffer waits for that to fill, and not for the next error" {
  errors = bunched([(300, each(1, 80))], 400)
  share = accuracy(stages_of(:input), errors, 30 * errors.size)
  expect share is some(known) and 1.0 <= known <= 1.2
}

test "a few old lines in a write of newer ones are enough to be caught" {
  errors = bunched([(400, 2), (4, 4)], 4)
  expect accuracy(stages_of(:input), errors, 30 * errors.size) is some(share) and share >= 1.0
}

test "the end of a sample that's fed only once isn't taken for a lull" {
  errors = List.filled_by(4000, at => at % 10 == 9)
  stages: List<Model> = [Model { ..buffered_filter, habit: :blocks(4096) }, buffer]
  lines: List<Line> = errors.map(is_error => copy log_line(is_error, 0).bytes)
  found = estimates(stages, "1/s", Sample { lines, budget: 4000 })[1]
  expect found is :up_to(seconds) and 220.0 <= seconds <= 290.0
}

test "an input buffer's block is found where only a few blocks have no error" {
  errors = bunched([(10, 1), (30, 1), (75, 1), (20, 1), (40, 1)], 9)
  share = accuracy(stages_of(:input), errors, 30 * errors.size)
  expect share is some(known) and 1.0 <= known <= 1.2
}

table Wording | around: (Text, Text) | prints_last: Size? {
  whole       | ("", "")             | none
  cut         | ("", "")             | 42
  stamped     | ("alert: ", "")      | none
  ruled_off   | ("", "-----\n")      | none
}

// The wait of the last stage, which is a buffer, where the first is a filter with this habit.
fn wait_behind(first: Model, between: List<Model>, errors: [Bool], passes: Size) -> Delay {
  stages = [first] + between + [buffer]
  estimates(stages, "1/s", log_of(errors, passes * errors.size))[stages.size - 1]
}

test "a buffer waits about as long behind a timer as behind a prompt filter" (
  clockwork: Clockwork,
  pace: Pace,
  wording: Wording,
  has_relay: Bool,
  bunches: Bunches,
  tail: Quiet,
) {
  set_time_limit(120s)
  errors = bunched(bunches, tail)
  prompt = Model { ..filter, around: wording.around, prints_last: wording.prints_last }
  timed = Model { ..prompt, habit: models.timer_of(clockwork, 200ms), work: pace * 1ms }
  between: List<Model> = if has_relay { [relay] } else { [] }
  :up_to(expected) = wait_behind(prompt, between, errors, 30) else return
  real = F64(longest_real_wait([prompt, buffer], errors, 30 * errors.size))
  expect wait_behind(timed, between, errors, 30) is :up_to(seconds)
    and 0.95 * real <= seconds <= 1.25 * expected
}

test "behind a timer whose lines can't be placed, the wait errs long and is known to" (
  clockwork: Clockwork,
  pace: Pace,
  bunches: Bunches,
  tail: Quiet,
) {
  set_time_limit(120s)
  errors = bunched(bunches, tail)
  habit = models.timer_of(clockwork, 200ms)

  // Its lines are as long as the log's, and are all alike.
  timed = Model { ..filter, habit, work: pace * 1ms, around: ("!".repeat(44), ""), prints_last: 0 }
  if wait_behind(filter, [], errors, 30) is not :up_to(_) { return }
  real = F64(longest_real_wait([filter, buffer], errors, 30 * errors.size))
  expect wait_behind(timed, [], errors, 30) is :at_most(seconds) and seconds >= 0.95 * real
}

test "a buffer gets all of a timer's lines, though it has shown its size before the lull" {
  timed = Model { ..filter, habit: :timer(200ms) }
  errors = bunched([(0, 80), (0, 80)], 400)
  between = each(List<Model>(), [relay])
  expect wait_behind(timed, between, errors, 30) is :up_to(seconds) and 420.0 <= seconds <= 450.0
}

test "errors in an input block reach the next buffer when they were logged" {
  errors = bunched([(0, 10)], 162)
  share = accuracy(stages_of(:input_then_output), errors, 3 * errors.size)
  expect share is some(known) and known >= 0.95
}

test "an input buffer is caught although most of its errors come just before a block ends" {
  errors = bunched([(361, 2), (47, 10), (128, 2)], 255)
  expect accuracy(stages_of(:input), errors, 30 * errors.size) is some(share) and share >= 1.0
}

// Plays a live log through one stage, on the clock. It's none if nothing comes out.
fn longest_timed_wait(take stage: Model, errors: [Bool], spacing: Duration) -> Duration? {
  var longest = 0s, oldest: MonotonicTime? = none
  _ = stage.look()  // A tick begins here.
  for now in 0..3 * errors.size + 20 {
    is_error = errors[now % errors.size]
    stage.feed(log_line(is_error, now))
    if is_error { oldest = oldest else Clock.monotonic() }
    for _ in 0..spacing / 35ms {
      _ = tasks.sleep(35ms)
      if not stage.look().output.is_empty() and oldest.take() is some(since) {
        longest = max(longest, Clock.monotonic() - since)
      }
    }
  }

  if stage.sent.is_empty() { none } else { longest }
}

test "a timer's wait is what a live log sees, whether or not more lines put it off" (
  clockwork: Clockwork?,
  hears_all: Bool,
  spacing: Spacing,
  bunches: Bunches,
  tail: Quiet,
) {
  set_time_limit(120s)
  habit =
    clockwork.map(kind => models.timer_of(kind, 190ms)) else Habit.idle_timer(190ms, hears_all)
  stage = Model { ..filter, habit }
  errors = bunched(bunches, tail)
  found =
    estimates([stage], "{1000.0 / F64(35 * spacing)}/s", log_of(errors, 4 * errors.size + 100))
  real = longest_timed_wait(stage, errors, 35ms * spacing) else {
    expect found == [:until_closed_or_full]
    return
  }

  // The live log is only looked at every 35 ms, and a tick may come soon after each of its lines.
  expect found is [:up_to(seconds)]
    and (real - 35ms).float_seconds() <= seconds <= max(real, 200ms).float_seconds()
}

// The second holds just ten lines, so it's often left empty.
table Block | size: Size {
  uneven    | 1024
  even      | 450
}

test "a timer isn't given as the wait of a stage that also has a buffer" (
  clockwork: Clockwork,
  pace: Pace,
  block: Block,
  has_summary: Bool,
  bunches: Bunches,
  tail: Quiet,
  passes: Passes?,
) {
  set_time_limit(120s)
  stage = Model {
    ..filter,
    habit: models.timer_of(clockwork, 200ms),
    work: pace * 1ms,
    then_blocks: block.size,
    summary: summary_if(has_summary),
  }

  expect not is_well_short(stage, bunched(bunches, tail), passes else 30)
}

test "a buffer behind a timer isn't missed, whether it's left with much, little or nothing" {
  (clockwork, work, size, errors) = each(
    (each(Clockwork.all), 0ms, 1024, bunched([(0, 60)], 400)),
    (Clockwork.ticking, 1ms, 1024, bunched([(238, 46)], 13)),
    (Clockwork.after_first, 0ms, 450, bunched([(175, 9)], 234)),
    (Clockwork.delaying, 2ms, 450, bunched([(271, 3)], 290)),  // Its writes look like replies.
  )
  stage = Model { ..filter, habit: models.timer_of(clockwork, 200ms), work, then_blocks: size }
  expect not is_well_short(stage, errors, passes: 10)
}

test "a heartbeat isn't taken to have emptied the buffer beside it" (
  pace: Pace,
  bunches: Bunches,
  tail: Quiet,
  passes: Passes?,
) {
  set_time_limit(120s)
  stage = Model { ..filter, then_blocks: 1024, heartbeat: 200ms, work: pace * 1ms }
  expect not is_well_short(stage, bunched(bunches, tail), passes else 30)
}

test "a lull counts in full, though heartbeats come during it" {
  stage = Model { ..filter, then_blocks: 1024, heartbeat: 200ms, work: 3ms }
  errors = bunched([(305, 56), (296, 55)], 377)
  found = estimates([stage], "1/s", log_of(errors, 10 * errors.size))
  expect found is [:up_to(seconds)] and 700.0 <= seconds <= 900.0  // A live log sees 705.
}

test "a heartbeat isn't the wait of a few lines in a buffer that never filled" {
  stage = Model { ..filter, then_blocks: 1024, heartbeat: 200ms, work: 2ms }
  errors = bunched([(271, 3)], 290)
  expect estimates([stage], "1/s", log_of(errors, 10 * errors.size)) == [:unknown]
}

type Rare = Int where 1 <= it <= 4

test "nor is it if a summary follows them" (count: Rare, quiet: Quiet, length: Errors) {
  summary = "{"-".repeat(length)}\n"
  stage = Model { ..filter, then_blocks: 1024, heartbeat: 200ms, work: 3ms, summary }
  errors = bunched([(quiet, count)], 400)
  found = estimates([stage], "1/s", log_of(errors, errors.size))
  expect found is [:unknown | :until_closed_or_full]
}

test "an input block isn't the wait of a stage that was left with an older line" {
  stage = Model { ..reading_filter, then_blocks: 90 }
  errors = each(
    bunched([(211, 30), (377, 32), (384, 39)], 167),
    bunched([(118, 40), (201, 50), (151, 19)], 260),
  )
  expect not is_well_short(stage, errors, passes: 1)
}

test "behind a timer whose input was only partly kept, the wait errs long and is known to" {
  errors = bunched([(0, 80), (0, 80)], 400)
  var stages: List<Model> = [Model { ..filter, habit: :timer(200ms) }, buffer]
  traces = examine(edit stages, log_of(errors, 5 * errors.size), most_bytes: 40_000)
  found = of_stages(traces, errors.size, Rate.read("1/s") else panic("it's valid"))
  expect found[1] is :at_most(seconds) and seconds >= 420.0
}

test "a flush that comes just after a heartbeat isn't taken for a reply" {
  stage = Model { ..filter, then_blocks: 1024, heartbeat: 200ms }
  expect not is_well_short(stage, bunched([(0, 23)], 0), passes: 1)
}

type FewLines = Int where 2 <= it <= 9
type Keeping = last_line | joined | whole_lines | output | input

fn keeping(way: Keeping, lines: FewLines) -> Model {
  size = lines * log_line(true, 0).size
  habit: Habit = match way {
    :last_line => :one_behind
    :joined => :joins(lines, ' ')
    :whole_lines => :whole_lines(size)
    :output => :blocks(size - 20)
    :input => :reads_blocks(size)
  }

  Model { habit }
}

test "a stage that keeps even one line back isn't given a short wait" (
  way: Keeping,
  lines: FewLines,
  has_summary: Bool,
  is_the_filter: Bool,
  bunches: Bunches,
  tail: Quiet,
) {
  set_time_limit(120s)
  keeper = Model { ..keeping(way, lines), summary: summary_if(has_summary) }
  stages = for_errors(keeper, is_the_filter)
  errors = bunched(bunches, tail)
  found = estimates(stages, "1/s", log_of(errors, 30 * errors.size))[stages.size - 1]
  real = F64(longest_real_wait(stages, errors, 30 * errors.size))

  // If each dose ends with the same error, that can't be told from a summary, so it gets no figure.
  if found is :unknown and errors.count(is_error => is_error) <= 5 { return }

  // A filter may have had nothing in hand at the writes that were checked, as README.md says.
  if found == :up_to(0.0) and is_the_filter and way is not :last_line { return }
  expect found is :up_to(seconds) and seconds >= 0.75 * real
}

test "a buffer that's emptied often waits through each lull that a filling can span" {
  (stages, errors): (List<Model>, List<Bool>) = each(
    ([Model { ..filter, then_blocks: 1024, heartbeat: 200ms }], bunched([(1, 16), (26, 50)], 23)),
    ([Model { ..filter, habit: :blocks(295) }], bunched([(7, 1), (11, 5)], 346)),
    ([filter, Model { habit: :blocks(205) }], bunched([(54, 3), (392, 1)], 120)),
  )
  found = estimates(stages, "1/s", log_of(errors, 30 * errors.size))[stages.size - 1]
  untimed = stages.map(stage => Model { ..stage, heartbeat: none })
  real = F64(longest_real_wait(untimed, errors, 30 * errors.size))
  expect found is :up_to(seconds) and seconds >= 0.95 * real
}

type BufferSize = Int where 500 <= it <= 2000
type Incidents = steady(Spacing) | bunches(Bunches, Quiet)
type Front = input | output | whole_lines

test "a line waits for each of two buffers in one stage" (
  front: Front,
  first: BufferSize,
  second: BufferSize,
  is_the_filter: Bool,
  has_summary: Bool,
  errors: Incidents,
) {
  set_time_limit(120s)
  habit: Habit = match front {
    :input => :reads_blocks(first)
    :output => :blocks(first)
    :whole_lines => :whole_lines(first)
  }

  both = Model { habit, then_blocks: second, summary: summary_if(has_summary) }
  stages = for_errors(both, is_the_filter)
  log = match errors {
    :steady(spacing) => List.filled_by(400, at => at % spacing == 0)
    :bunches(bunches, tail) => bunched(bunches, tail)
  }

  if accuracy(stages, log, 30 * log.size) is some(share) { expect share >= 0.75 }
}

test "a line that outlasts a flush is found, though few flushes have one that waits long" {
  (habit, second, errors) = each(
    (Habit.blocks(580), 1142, bunched([(164, 32)], 50)),
    (Habit.whole_lines(500), 501, bunched([(27, 71), (51, 1)], 27)),
  )
  stage = Model { ..filter, habit, then_blocks: second }
  expect accuracy([stage], errors, 30 * errors.size) is some(share) and share >= 0.95
}

test "an error that comes just before its input block ends doesn't stand for every error" {
  errors = bunched([(356, 1)], 12)
  share = accuracy(stages_of(:input), errors, each(1, 10) * errors.size)
  expect share is some(known) and known >= 0.95
}

test "a block of two lines is found, though they're alike and each dose leaves one" {
  share = accuracy([keeping(:input, 2)], [true], 30)
  expect share is some(known) and known >= 1.0
}

type Batch = Int where 2 <= it <= 4
type Batches = List<(Quiet, Batch)> where 4 <= it.size <= 6

test "an input block isn't the wait of a stage that also writes in batches" (
  batch: Batch,
  whole: Batches,
  lull: Quiet,
) {
  set_time_limit(120s)

  // Each bunch is whole batches, apart from one that's split by a lull.
  bunches = whole.map(((quiet, count)) => (Quiet(400 - quiet / 20), Errors(count * batch)))
  errors = bunched(bunches, 0) + bunched([(100, 1), (150 + lull / 4, batch - 1)], 0)
  stage = Model { ..reading_filter, then_blocks: batch * log_line(true, 0).size }
  expect accuracy([stage], errors, 10 * errors.size) is some(share) and share >= 0.75
}

type ClockLength = Int where 100 <= it <= 300  // milliseconds, up to the whole patience

test "a filter that looks at its clock on every line waits for that and one line" (
  length: ClockLength,
  is_from_oldest: Bool,
  looks_first: Bool,
  capacity: Capacity,
  has_summary: Bool,
  bunches: Bunches,
  tail: Quiet,
  pace: Pace,
  passes: Passes?,
) {
  set_time_limit(120s)
  since: Since = if is_from_oldest { :oldest_line } else { :last_flush }
  check = ClockCheck { wait: length * 1ms, since, looks_first, room: capacity.size }
  summary = summary_if(has_summary)
  stage = Model { ..filter, habit: :checks_clock(check), work: pace * 1ms, summary }
  errors = bunched(bunches, tail)
  found = estimates([stage], "1/s", log_of(errors, (passes else 30) * errors.size + 100))

  // With room for so few, it may have had nothing in hand at the writes that were checked.
  if found == [:up_to(0.0)] and capacity is :few_lines { return }
  expect found is [:up_to(seconds)] and 1.3 <= seconds <= 1.31
}

table Behind | size: Size? {
  nothing    | none
  pairs      | 90
  triples    | 135
  uneven     | 1024
}

test "a stage that looks at its clock on input isn't given a short wait" (
  since: Since,
  hears_all: Bool,
  looks_first: Bool,
  capacity: Capacity,
  behind: Behind,
  is_the_filter: Bool,
  spacing: Spacing,
  bunches: Bunches,
  tail: Quiet,
  pace: Pace,
) {
  set_time_limit(120s)
  check = ClockCheck { wait: 190ms, since, hears_all, looks_first, room: capacity.size }
  checker = Model { habit: :checks_clock(check), then_blocks: behind.size, work: pace * 1ms }
  stages = for_errors(checker, is_the_filter)
  share = paced_accuracy(stages, bunched(bunches, tail), 35ms * spacing) else return

  // A filter with room for few lines may have had none in hand at the writes that were checked.
  expect share >= 0.75 or (share == 0.0 and is_the_filter and capacity is :few_lines)
}

test "nor is it if lines put its timer off, or a pair is let out with the help of a pause" {
  (since, room, behind, errors, gap): (Since, Size, Size?, List<Bool>, Duration) = each(
    (:last_kept_line, 4096, 90, [true, true, true, true], 35ms),  // It never fills in the run.
    (:last_kept_line, 200, none, [true], 140ms),
    (:last_line, 1024, 90, [true, false, false], 35ms),
    (:oldest_line, 200, 90, bunched([(10, 9), (9, 2)], 0), 70ms),
    (:last_flush, 200, 90, bunched([(14, 2), (5, 24)], 0), 35ms),
  )
  check = ClockCheck { wait: 190ms, since, room }
  stages: List<Model> = [filter, Model { habit: :checks_clock(check), then_blocks: behind }]
  expect (paced_accuracy(stages, errors, gap) else 1.0) >= 0.75
}
