// How a whole pipeline is judged, and then what its stages are fed.
import ./buffer_size
import ./logs { numbered, ten_lines }
import ./models { Habit, Model, examine, traces_of, verdicts_of }
import ./probe { DoseSize }
import ./rate { Rate }
import ./report

type HabitKind = at_once | blocks | whole_lines | timer | at_close
type Share = Int where 1 <= it <= 3
type Pipeline = List<(HabitKind, Share)> where 1 <= it.size <= 3

table habit_of(kind: HabitKind) -> Habit {
  :at_once     => :at_once
  :blocks      => :blocks(1024)
  :whole_lines => :whole_lines(1500)
  :timer       => :timer(100ms)
  :at_close    => :at_close
}

fn size_of(trace: Trace) -> (Size, Size)? {
  found = try buffer_size.agreement(buffer_size.flushes(trace.history))
  (found.low, found.high)
}

test "each stage is judged by its own habit, whatever is around it" (pipeline: Pipeline) {
  set_time_limit(120s)
  stages = pipeline.map(((kind, share)) => Model { habit: habit_of(kind), keeps_one_in: share })
  for at, trace in traces_of(stages) {
    found = trace.verdict()
    match pipeline[at].0 {
      :at_once => expect found == :prompt
      :blocks => expect found == :block_buffered and size_of(trace) == (1024, 1024)
      :whole_lines => {
        expect found == :block_buffered
        expect size_of(trace) is some((low, high)) and 1500 <= low <= high < 1550
      }
      :timer => {
        // A wait runs from the oldest unanswered line. So it's only an upper bound for a filter
        // that's kept waiting by an earlier timer, after a line that it discarded.
        is_bound = pipeline[at].1 > 1 and pipeline[..at].any(((kind, _)) => kind == :timer)
        expect found is :timed(wait) and 100ms <= wait and (wait <= 104ms or is_bound)
      }
      :at_close => expect found == :holding_everything
    }
  }
}

test "any dose that's accepted gives a report" (dose: DoseSize, kind: HabitKind) {
  fresh = Model { habit: each(habit_of(kind), Habit.lazy_timer(100ms)), keeps_one_in: 3 }
  var stages: List<Model> = [fresh]
  settings = Settings { largest_dose: dose, patience: 300ms, wants_delay: true }
  traces = run(edit stages, numbered(50, budget: 1000), settings, [fresh])
  expect report.render(["stage"], traces, settings, numbered(50), Rate.read("1/s"))
    .contains("longest wait")
}

test "nothing is judged past a stage that discards every line" {
  stages: List<Model> = [
    Model { habit: :blocks(4096), keeps_one_in: 0 },
    Model { habit: :blocks(4096) },
  ]
  expect verdicts_of(stages) == [:unjudged(:silent), :unjudged(:no_input)]
}

test "a stage that never reads is given up on" {
  traces = traces_of([Model { habit: :at_once }, Model { habit: :deaf }])
  expect traces[0].verdict() == :prompt
  expect not traces[1].has_read
  expect traces[1].cutoff == :stopped_reading and traces[1].ending == :stopped_by_us
}

test "a stage that quits doesn't keep its neighbors from being judged" {
  quitter = Model { habit: :at_once, quits_after: 7 }
  stages: List<Model> = [Model { habit: :blocks(512) }, quitter, Model { habit: :at_once }]
  expect verdicts_of(stages) == [:block_buffered, :prompt, :prompt]
  expect traces_of(stages)[1].cutoff == :ended_early
}

test "a buffer that flushed only twice has no size" {
  [trace] = traces_of([Model { habit: :blocks(4096) }], budget: 200) else panic("one stage")
  expect trace.verdict() == :block_buffered
  expect size_of(trace) is none
}

type SmallCount = Int where 1 <= it <= 40
type Room = Int where 0 <= it <= 5000

test "the first stage is fed the sample in order, over and over" (lines: SmallCount, budget: Room) {
  log = numbered(lines, budget: budget / 10 + 1)
  var stages: List<Model> = [Model { habit: :at_close }]
  _ = examine(edit stages, log)
  fed: List<List<u8>> = List.filled_by(log.budget, n => log.lines[n % lines])
  expect stages[0].received == fed.join("")
}

test "the whole sample is fed, to its last line" (extra: SmallCount) {
  var stages: List<Model> = [Model { habit: :at_once }]
  _ = examine(edit stages, numbered(300 + extra))
  expect stages[0].lines >= 300 + extra
}

test "the feeding stops once enough is known, and never passes the budget" {
  var known: List<Model> = [Model { habit: :at_once }]
  _ = examine(edit known, ten_lines(100_000))
  expect known[0].lines < 200

  var unknown: List<Model> = [Model { habit: :at_close }]
  _ = examine(edit unknown, ten_lines(1234))
  expect unknown[0].lines == 1234
}

test "a buffer isn't closed just as it has emptied" {
  lines = Model { habit: :whole_lines(1500) }
  stages: List<Model> = [lines, lines, Model { habit: :blocks(1024), keeps_one_in: 2 }]
  expect verdicts_of(stages) == [:block_buffered, :block_buffered, :block_buffered]
}

test "a joint that overflows passes on all that it had taken, and nothing after that" (room: Room) {
  var stages: List<Model> = [Model { habit: :blocks(5001) }, Model { habit: :at_close }]
  _ = examine(edit stages, numbered(1000), most_bytes: room)
  expect stages[1].received == stages[0].sent[..5001]
}

test "a joint that's just full goes on passing lines" {
  var stages: List<Model> = [Model { habit: :blocks(4500) }, Model { habit: :at_close }]
  _ = examine(edit stages, numbered(1000), most_bytes: 4500)
  expect stages[1].received == stages[0].sent
}

test "the whole of a run is kept if it's asked for, with its heading and past any limit" (
  kind: HabitKind,
  room: Room,
  keeps_whole: Bool,
) {
  fresh = Model { habit: habit_of(kind), heading: "errors:\n", keeps_one_in: 2, summary: "done" }
  var stages: List<Model> = [fresh]
  settings = Settings { patience: 300ms, keeps_whole, most_bytes: room }
  [trace] = run(edit stages, numbered(300, budget: 300), settings, [fresh]) else panic("one stage")
  whole = Whole { input: stages[0].received, output_digest: sha256.sha256(stages[0].sent) }
  expect stages[0].sent.starts_with("errors:\n")
  expect trace.whole == if keeps_whole { whole } else { none }
}

test "a stage that's run alone is fed all of its input, even a last line that's unfinished" (
  kind: HabitKind,
  lines: SmallCount,
  rest: List<u8>,
) {
  input = concat(["a line\n".repeat(20 * lines), rest])
  var stage = Model { habit: habit_of(kind) }
  trace = run_alone(edit stage, input, [], is_last: false, settings: Settings { patience: 300ms })
  expect stage.received == input and stage.is_stopped
  expect trace.cutoff is none and trace.ending == :exited(0)
}
