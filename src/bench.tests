import ./buffer_size
import ./logs { Bunches, Quiet, bunched, log_of, numbered, ten_lines }
import ./models {
  Capacity, ClockCheck, Clockwork, Habit, Model, Pace, Since, examine, last_trace, summary_if,
  verdict_of,
}
import ./probe { DoseSize }
import ./rate { Rate }
import ./report
import ./verdict { Verdict }

fn traces_of(take stages: List<Model>, budget: Size = 4000) -> List<Trace> {
  traces = examine(edit stages, ten_lines(budget))

  // Each stage got the start of what the one before it wrote, and none was left running.
  for at in 1..stages.size { expect stages[at - 1].sent.starts_with(stages[at].received) }
  expect stages.all(stage => stage.is_stopped)
  traces
}

fn verdicts_of(stages: List<Model>) -> List<Verdict> {
  traces_of(stages).map(trace => trace.verdict())
}

fn size_of(trace: Trace) -> (Size, Size)? {
  found = try buffer_size.agreement(buffer_size.flushes(trace.history))
  (found.low, found.high)
}

type Kind = at_once | blocks | whole_lines | timer | at_close
type Share = Int where 1 <= it <= 3
type Pipeline = List<(Kind, Share)> where 1 <= it.size <= 3

table habit_of(kind: Kind) -> Habit {
  :at_once     => :at_once
  :blocks      => :blocks(1024)
  :whole_lines => :whole_lines(1500)
  :timer       => :timer(100ms)
  :at_close    => :at_close
}

test "each stage is judged by its own habit, whatever is around it" (pipeline: Pipeline) {
  set_time_limit(120s)
  stages = pipeline.map(((kind, share)) => Model { habit: habit_of(kind), keeps_one_in: share })
  for at, trace in traces_of(stages) {
    found = trace.verdict()
    match pipeline[at].0 {
      :at_once => expect found == :prompt
      :blocks => expect found == :block_buffered and size_of(trace) == (1024, 1024)
      :whole_lines => {
        expect found == :block_buffered
        expect size_of(trace) is some((low, high)) and 1500 <= low <= high < 1550
      }
      :timer => {
        // A wait runs from the oldest unanswered line. So it's only an upper bound for a filter
        // that's kept waiting by an earlier timer, after a line that it discarded.
        is_bound = pipeline[at].1 > 1 and pipeline[..at].any(((kind, _)) => kind == :timer)
        expect found is :timed(wait) and 100ms <= wait and (wait <= 104ms or is_bound)
      }
      :at_close => expect found == :holding_everything
    }
  }
}

test "any dose that's accepted gives a report" (dose: DoseSize, kind: Kind) {
  fresh = Model { habit: each(habit_of(kind), Habit.lazy_timer(100ms)), keeps_one_in: 3 }
  var stages: List<Model> = [fresh]
  settings = Settings { largest_dose: dose, patience: 300ms, wants_delay: true }
  traces = run(edit stages, numbered(50, budget: 1000), settings, [fresh])
  expect report.render(["stage"], traces, settings, numbered(50), Rate.read("1/s"))
    .contains("longest wait")
}

test "a filter that keeps few lines, all alike, is prompt" {
  expect verdicts_of([Model { habit: :at_once, keeps_one_in: each(10, 100, 3000) }]) == [:prompt]
}

test "nothing is judged past a stage that discards every line" {
  stages: List<Model> = [
    Model { habit: :blocks(4096), keeps_one_in: 0 },
    Model { habit: :blocks(4096) },
  ]
  expect verdicts_of(stages) == [:unjudged(:silent), :unjudged(:no_input)]
}

test "a buffer that flushed only twice has no size" {
  [trace] = traces_of([Model { habit: :blocks(4096) }], budget: 200) else panic("one stage")
  expect trace.verdict() == :block_buffered
  expect size_of(trace) is none
}

test "a stage that never reads is given up on" {
  traces = traces_of([Model { habit: :at_once }, Model { habit: :deaf }])
  expect traces[0].verdict() == :prompt
  expect not traces[1].has_read
  expect traces[1].cutoff == :stopped_reading and traces[1].ending == :stopped_by_us
}

test "a stage that quits doesn't keep its neighbors from being judged" {
  quitter = Model { habit: :at_once, quits_after: 7 }
  stages: List<Model> = [Model { habit: :blocks(512) }, quitter, Model { habit: :at_once }]
  expect verdicts_of(stages) == [:block_buffered, :prompt, :prompt]
  expect traces_of(stages)[1].cutoff == :ended_early
}

test "the feeding stops once enough is known, and never passes the budget" {
  var known: List<Model> = [Model { habit: :at_once }]
  _ = examine(edit known, ten_lines(100_000))
  expect known[0].lines < 200

  var unknown: List<Model> = [Model { habit: :at_close }]
  _ = examine(edit unknown, ten_lines(1234))
  expect unknown[0].lines == 1234
}

test "a buffer isn't closed just as it has emptied" {
  lines = Model { habit: :whole_lines(1500) }
  stages: List<Model> = [lines, lines, Model { habit: :blocks(1024), keeps_one_in: 2 }]
  expect verdicts_of(stages) == [:block_buffered, :block_buffered, :block_buffered]
}

test "a timer behind another timer is measured apart from it" {
  timer = Model { habit: :timer(100ms), keeps_one_in: 3 }
  found = verdicts_of([Model { habit: :at_once, keeps_one_in: 3 }, timer, timer])
  expect found == [:prompt, :timed(100ms), :timed(100ms)]
}

test "a timer that's only checked when a line arrives isn't taken for a block buffer" {
  ahead = Model { habit: each(Habit.at_once, Habit.blocks(4096)) }
  found = verdicts_of([ahead, Model { habit: :lazy_timer(100ms) }])[1]
  expect found is :timed_on_input(at_most) and 300ms <= at_most <= 304ms
}

test "a buffer that happens to fill just after each pause is still a block buffer" {
  stage = Model { habit: :whole_lines(each(12..40) * 45) }
  expect verdicts_of([stage]) == [:block_buffered]
}

type Hoard = input | output | whole_lines | last_line
type Scarcity = Int where 1 <= it <= 40
type Width = Int where 4 <= it <= 44

// Each of these keeps a line back for at least 15 later ones, and flushes within the budget.
fn hoarder(hoard: Hoard, keeps_one_in: Scarcity, width: Width) -> Model {
  size = max(4 * width, 30 * width / keeps_one_in)
  model = Model { habit: :at_once, keeps_one_in: keeps_one_in + 5, prints_last: width }
  match hoard {
    :input => Model { ..model, habit: :reads_blocks(4096), keeps_one_in }
    :output => Model { ..model, habit: :blocks(size) }
    :whole_lines => Model { ..model, habit: :whole_lines(size) }
    :last_line => Model { ..model, habit: :one_behind, keeps_one_in: keeps_one_in + 14 }
  }
}

test "a stage that keeps lines back is buffered, however little it writes" (
  hoard: Hoard,
  keeps_one_in: Scarcity,
  width: Width,
) {
  stage = hoarder(hoard, keeps_one_in, width)
  expect verdict_of(stage, numbered(500)) == :block_buffered
}

test "a stage that can't be run again isn't caught, and that's known" {
  var stages: List<Model> = [Model { habit: :at_once, keeps_one_in: 20 }]
  traces = run(edit stages, ten_lines(4000), Settings {}, [Model { habit: :deaf }])
  expect traces[0].finding == :failed and traces[0].verdict() == :prompt
}

data OnlyOnce {}

OnlyOnce is Starter {
  fn start(self) -> Model { panic("it was run again") }
}

test "a stage that answers every dose is run only once" {
  var stages: List<Model> = [Model { habit: :at_once }]
  traces = run(edit stages, ten_lines(4000), Settings {}, [OnlyOnce {}])
  expect traces[0].verdict() == :prompt
}

table Decoration | text: Text {
  nothing        | ""
  color          | "\u{1b}[0m"
  rule           | "----\n"
  banner         | "=".repeat(600)
  page           | "=======\n".repeat(512)
  listing        | "one of many figures\n".repeat(5000)
}

test "a stage that writes at once is never buffered, whatever it prints" (
  before: Decoration,
  after: Decoration,
  summary: Decoration,
  keeps_one_in: Scarcity,
) {
  set_time_limit(120s)
  around = (before.text, after.text)
  stage = Model { habit: :at_once, keeps_one_in, around, summary: summary.text }
  found = verdict_of(stage, numbered(100, budget: 400))
  is_slight = [before, after, summary].all(each => each.text.size < 10)
  expect found is :prompt or (found is :unjudged(_) and not is_slight)
}

test "a buffer is found even if each line fills it, or nearly" {
  width = each(400, 1000, 3000, 10_000)
  around = each(("", ""), ("\u{1b}[31m", "\u{1b}[0m"))
  stage = Model { habit: :blocks(4096), around }
  expect verdict_of(stage, numbered(50, width)) == :block_buffered
}

test "long replies that happen to follow the pauses aren't a timer" {
  around = (Decoration.rule.text, Decoration.page.text)
  summary = Decoration.listing.text
  stage = Model { habit: :at_once, keeps_one_in: 7, around, summary }
  expect verdict_of(stage, numbered(100, budget: 400)) == :unjudged(:bursts)
}

type TimerLength = Int where 100 <= it <= 290  // milliseconds, and within the patience

test "a filter with a timer is timed, wherever its lines are and however fast it's fed" (
  clockwork: Clockwork,
  length: TimerLength,
  bunches: Bunches,
  tail: Quiet,
  pace: Pace,
) {
  set_time_limit(120s)
  wait = length * 1ms
  habit = models.timer_of(clockwork, wait)
  stage = Model { habit, keeps_only_errors: true, work: pace * 1ms }
  errors = bunched(bunches, tail)
  found = verdict_of(stage, log_of(errors, 4000))
  expect found is :timed(measured) and (measured - wait).abs() <= 10ms
}

test "a stage whose lines come out with no more input is never block buffered" (
  clockwork: Clockwork,
  length: TimerLength,
  bunches: Bunches,
  pace: Pace,
  summary: Decoration,
) {
  set_time_limit(120s)
  habit = models.timer_of(clockwork, length * 1ms)
  stage = Model { habit, keeps_only_errors: true, work: pace * 1ms, summary: summary.text }
  found = verdict_of(stage, log_of(bunched(bunches, 400), 2000))

  // It's holding everything if the summary is nearly all that it writes.
  expect found is :timed(_) | :unjudged(_)
    or (found is :holding_everything and summary.text.size > 500)
}

test "a timer is found although its batches fill just before it goes off, or fill exactly" {
  (errors, work) = each(
    (bunched([(44, 18), (60, 1)], 1), 2ms),
    (bunched([(40, 5)], 66), 1ms),
    (bunched([(10, 10)], 400), 1ms),
  )
  stage = Model { habit: :capped_timer(100ms, 20), keeps_only_errors: true, work }
  found = verdict_of(stage, log_of(errors, 4000))
  expect found is :timed(wait) and 100ms <= wait <= 104ms
}

test "a stage that delays each line is timed, although its writes follow other doses" {
  (errors, wait, work) = each(
    (bunched([(13, 7), (21, 3), (5, 9)], 9), 254ms, 1ms),
    (bunched([(1, 1), (65, 1), (398, 1)], 2), 215ms, 2ms),
  )
  stage = Model { habit: :delays(wait), keeps_only_errors: true, work }
  found = verdict_of(stage, log_of(errors, 4000))
  expect found is :timed(measured) and wait <= measured <= wait + 4ms
}

type BatchSize = Int where 10 <= it <= 30

test "a stage that joins its lines in batches is buffered, however short they are" (
  lines: BatchSize,
  keeps_one_in: Scarcity,
  width: Width,
  is_behind_filter: Bool,
) {
  habit = Habit.joins(lines, each(u8(' '), u8(',')))
  cutter = Model { habit: :at_once, keeps_one_in: keeps_one_in + 4, prints_last: width }
  stages: List<Model> = if is_behind_filter {
    [cutter, Model { habit }]
  } else {
    [Model { ..cutter, habit }]
  }

  expect last_trace(stages, numbered(500, budget: 8000)).verdict() == :block_buffered
}

test "the whole sample is fed, to its last line" (extra: Scarcity) {
  var stages: List<Model> = [Model { habit: :at_once }]
  _ = examine(edit stages, numbered(300 + extra))
  expect stages[0].lines >= 300 + extra
}

test "a buffer beside a heartbeat isn't timed, however little is left in it at the close" {
  stage = Model { habit: :blocks(1024), heartbeat: 200ms, work: 1ms }
  expect verdict_of(stage, numbered(500, budget: each(92..96))) == :block_buffered
}

test "a timer is measured although its stage ends with a short summary" {
  habit = models.timer_of(each(Clockwork.all), 200ms)
  stage = Model { habit, keeps_only_errors: true, summary: "done\n" }
  trace = last_trace([stage], log_of(bunched([(90, 30)], 200), 2000))
  expect trace.finding is :timer(found) and 200ms <= found.wait <= 204ms
}

type Room = Int where 0 <= it <= 5000

test "a joint that overflows passes on all that it had taken, and nothing after that" (room: Room) {
  var stages: List<Model> = [Model { habit: :blocks(5001) }, Model { habit: :at_close }]
  _ = examine(edit stages, numbered(1000), most_bytes: room)
  expect stages[1].received == stages[0].sent[..5001]
}

test "a joint that's just full goes on passing lines" {
  var stages: List<Model> = [Model { habit: :blocks(4500) }, Model { habit: :at_close }]
  _ = examine(edit stages, numbered(1000), most_bytes: 4500)
  expect stages[1].received == stages[0].sent
}

test "the first stage is fed the sample in order, over and over" (lines: Scarcity, budget: Room) {
  log = numbered(lines, budget: budget / 10 + 1)
  var stages: List<Model> = [Model { habit: :at_close }]
  _ = examine(edit stages, log)
  fed: List<List<u8>> = List.filled_by(log.budget, n => log.lines[n % lines])
  expect stages[0].received == fed.join("")
}

type ClockLength = Int where 5 <= it <= 300  // milliseconds, up to the whole patience

test "a filter that looks at its clock on every line is never block buffered" (
  length: ClockLength,
  since: Since,
  looks_first: Bool,
  capacity: Capacity,
  bunches: Bunches,
  tail: Quiet,
  pace: Pace,
  summary: Decoration,
  counts_lines: Bool,
) {
  set_time_limit(120s)
  check = ClockCheck { wait: length * 1ms, since, looks_first, room: capacity.size }
  stage = Model {
    habit: :checks_clock(check),
    keeps_only_errors: true,
    work: pace * 1ms,
    summary: summary.text,
    counts_lines,
  }

  found = verdict_of(stage, log_of(bunched(bunches, tail), 4000))
  expect found is not :block_buffered
}

test "a clock is found although its stage holds few lines, and its summary grows" {
  (errors, summary) =
    each((bunched([(1, 1)], 0), Decoration.nothing), (bunched([(143, 5)], 0), Decoration.listing))
  habit = Habit.checks_clock(ClockCheck { wait: 5ms, room: 200 })
  stage = Model { habit, keeps_only_errors: true, summary: summary.text, counts_lines: true }
  expect verdict_of(stage, log_of(errors, 4000)) == :timed_on_input(300ms)
}

type NapLength = Int where 60 <= it <= 250  // milliseconds, and within the patience
type Place = alone | is_the_filter | behind_filter | behind_buffer
type LogLength = Int where 20 <= it <= 150

fn with_nap(nap: Model, place: Place) -> List<Model> {
  match place {
    :alone => [nap]
    :is_the_filter => [Model { ..nap, keeps_one_in: 4 }]
    :behind_filter => [Model { habit: :at_once, keeps_one_in: 4 }, nap]
    :behind_buffer => [Model { habit: :blocks(1024) }, nap]
  }
}

test "a stage that takes a while over each line is timed at that, however many are waiting" (
  length: NapLength,
  place: Place,
  lines: LogLength,
  has_summary: Bool,
) {
  set_time_limit(120s)
  wait = length * 1ms
  nap = Model { habit: :naps(wait, false), summary: summary_if(has_summary) }
  stages = with_nap(nap, place)
  found = last_trace(stages, numbered(lines)).verdict()
  expect found is :timed(measured) and wait <= measured <= wait + 10ms
}

test "lines that a stage is still working through aren't taken for a buffer's" (
  length: NapLength,
  place: Place,
  lines: LogLength,
  reads_ahead: Bool,
  summary: Decoration,
) {
  set_time_limit(120s)
  stages = with_nap(Model { habit: :naps(length * 1ms, reads_ahead), summary: summary.text }, place)
  expect last_trace(stages, numbered(lines)).verdict() is not :block_buffered
}

test "a buffer behind a slow stage isn't taken for its backlog" (
  length: NapLength,
  place: Place,
  lines: LogLength,
  reads_ahead: Bool,
  is_small: Bool,
) {
  set_time_limit(120s)
  size = if is_small { 90 } else { 1024 }
  stages = with_nap(Model { habit: :naps(length * 1ms, reads_ahead), then_blocks: size }, place)
  trace = last_trace(stages, numbered(lines))

  // A stage that sleeps for longer than the patience between writes is stopped with its lines
  // unseen.
  is_too_slow = length * size / 45 > 300 and trace.ending is :stopped_by_us
  expect trace.verdict() is not :timed(_) | :prompt or is_too_slow
}

test "nor is one that its backlog takes longer than a pause to fill, or that a pair fills" {
  (place, size) = each((Place.behind_filter, Size(1024)), (Place.is_the_filter, Size(90)))
  stages = with_nap(Model { habit: :naps(60ms, false), then_blocks: size }, place)
  expect last_trace(stages, numbered(20)).verdict() is not :timed(_) | :prompt
}

test "the whole of a run is kept if it's asked for, with its heading and past any limit" (
  kind: Kind,
  room: Room,
  keeps_whole: Bool,
) {
  fresh = Model { habit: habit_of(kind), heading: "errors:\n", keeps_one_in: 2, summary: "done" }
  var stages: List<Model> = [fresh]
  settings = Settings { patience: 300ms, keeps_whole, most_bytes: room }
  [trace] = run(edit stages, numbered(300, budget: 300), settings, [fresh]) else panic("one stage")
  whole = Whole { input: stages[0].received, output_digest: sha256.sha256(stages[0].sent) }
  expect stages[0].sent.starts_with("errors:\n")
  expect trace.whole == if keeps_whole { whole } else { none }
}

test "a stage that's run alone is fed all of its input, even a last line that's unfinished" (
  kind: Kind,
  lines: Scarcity,
  rest: List<u8>,
) {
  input = concat(["a line\n".repeat(20 * lines), rest])
  var stage = Model { habit: habit_of(kind) }
  trace = run_alone(edit stage, input, [], is_last: false, settings: Settings { patience: 300ms })
  expect stage.received == input and stage.is_stopped
  expect trace.cutoff is none and trace.ending == :exited(0)
}
