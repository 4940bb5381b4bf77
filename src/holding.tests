import ./bench
import ./logs { numbered, ten_lines }
import ./models { Habit, Model, last_trace }
import ./probe { Settings }
import ./suspects

port Starts {
  note()
}

data Counted { stage: Model }

Counted is Starter {
  fn start(self) -> Model {
    Starts.note()
    copy @stage
  }
}

fn runs_again(time_limit: Duration) -> Int {
  stage = Model { habit: :at_once, keeps_one_in: 20, work: 10ms }
  trace = last_trace([stage], numbered(500))
  before = Starts.note.calls.size
  _ = check(Inquiry {
    first_run: trace,
    settings: Settings { time_limit },
    starter: Counted { stage },
  })

  Starts.note.calls.size - before
}

test "no new write is checked once that has taken the time limit" {
  expect runs_again(20s) == 1 + suspects.most_checked
  expect runs_again(300ms) < 1 + suspects.most_checked
}

// It stalls on the run with this number, counting from 1.
data Stalling { stage: Model, bad_run: Int }

Stalling is Starter {
  fn start(self) -> Model {
    Starts.note()
    if Starts.note.calls.size == @bad_run { Model { habit: :deaf } } else { copy @stage }
  }
}

// What's found if the stage stalls on each of its further runs in turn, and then if it never
// does.
fn findings_by_stall(stage: Model) -> List<Finding> {
  var found = List<Finding>()
  first_run = Trace { ..last_trace([stage], numbered(500)), finding: :not_caught }
  settings = Settings { patience: 300ms, wants_delay: true }
  loop {
    bad_run = Starts.note.calls.size + found.size + 1
    found.push(check(Inquiry { first_run, settings, starter: Stalling { stage, bad_run } }))
    if Starts.note.calls.size < bad_run { return found }
  }
}

test "a buffer is only missed if a stall ends the search for a held write" {
  habit = each(Habit.blocks(1024), Habit.reads_blocks(2048))
  found = findings_by_stall(Model { habit, keeps_one_in: 7 })
  expect found.all(finding => finding is :caught(_) | :failed)

  // The search for a timer comes first, and those for a clock and a release come last.
  var were_caught = found[..found.size - 1].map(finding => finding is :caught(_))
  were_caught.dedup()
  expect were_caught == [true, false, true] and found.last() is some(:caught(_))
}

test "a prompt stage has failed if any of its further runs stalls" {
  found = findings_by_stall(Model { habit: :at_once, keeps_one_in: 20, heartbeat: each(200ms, 1h) })
  expect found.size > 1 and found.last() == :not_caught
  expect found[..found.size - 1].all(finding => finding is :failed)
}

data OnlyOnce {}

OnlyOnce is Starter {
  fn start(self) -> Model { panic("it was run again") }
}

test "a stage that answers every dose is run only once" {
  var stages: List<Model> = [Model { habit: :at_once }]
  traces = bench.run(edit stages, ten_lines(4000), Settings {}, [OnlyOnce {}])
  expect traces[0].verdict() == :prompt
}

test "a stage that can't be run again isn't caught, and that's known" {
  var stages: List<Model> = [Model { habit: :at_once, keeps_one_in: 20 }]
  traces = bench.run(edit stages, ten_lines(4000), Settings {}, [Model { habit: :deaf }])
  expect traces[0].finding == :failed and traces[0].verdict() == :prompt
}
