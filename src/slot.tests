// Some of these put a running stage behind a skipped one. main never does, since it skips every
// later stage too, which is proved there. They show that a slot would let no line past it even so.
import ./bench
import ./delay
import ./logs { numbered }
import ./models { Habit, Model }
import ./probe { Settings }
import ./rate { Rate }
import ./report
import ./stage { Starter }
import ./trace { Trace }

const settings = Settings { patience: 300ms, wants_delay: true }

data Fresh { slot: Slot<Model> }

Fresh is Starter {
  fn start(self) -> Slot<Model> { copy @slot }
}

fn run(edit slots: List<Slot<Model>>) -> List<Trace> {
  starters = slots.map(slot => Fresh { slot })
  bench.run(edit slots, numbered(100, budget: 1000), settings, starters)
}

type SlotKind = skipped | at_once | blocks | timer | at_close
type SlotKinds = List<SlotKind> where 1 <= it.size <= 4

table slot_of(kind: SlotKind) -> Slot<Model> {
  :skipped  => :skipped(:by_number)
  :at_once  => :running(Model { habit: :at_once })
  :blocks   => :running(Model { habit: :blocks(1024) })
  :timer    => :running(Model { habit: :timer(100ms) })
  :at_close => :running(Model { habit: :at_close })
}

test "stages are judged up to a skipped one, and no line gets past it" (pipeline: SlotKinds) {
  set_time_limit(120s)
  var slots = pipeline.map(kind => slot_of(kind))
  for at, trace in run(edit slots) {
    :running(stage) = slots[at] else {
      expect trace.verdict() == :unjudged(:skipped(:by_number)) and trace.history.is_empty()
      continue
    }

    expect stage.is_stopped
    match pipeline[at] {
      _ if pipeline[..at].has(:skipped) => {
        expect trace.verdict() == :unjudged(:no_input) and stage.received.is_empty()
      }
      :at_once => expect trace.verdict() == :prompt
      :blocks => expect trace.verdict() == :block_buffered
      :timer => expect trace.verdict() is :timed(_)
      else => expect trace.verdict() == :holding_everything
    }
  }
}

test "a buffer has the same wait before a skipped stage as with that stage cut out" {
  filter = Model { habit: each(Habit.at_once, Habit.blocks(512)), keeps_one_in: 3 }
  var cut_out: List<Slot<Model>> = [:running(filter), slot_of(:blocks)]
  var whole = cut_out + [slot_of(:skipped)]
  rate = Rate.read("90/m") else panic("it's a rate")
  expect delay.of_stages(run(edit whole), 100, rate)
    == delay.of_stages(run(edit cut_out), 100, rate) + [delay.Delay.unknown]
}

test "if stages were run behind a skipped first one, their summaries would get no figure" {
  counter = Model { habit: :at_once, summary: "no errors\n".repeat(500) }
  var slots: List<Slot<Model>> = [slot_of(:skipped), :running(counter), slot_of(:blocks)]
  rate = Rate.read("90/m") else panic("it's a rate")
  expect delay.of_stages(run(edit slots), 100, rate).all(wait => wait is :unknown)
}

test "the whole report for a skipped stage and the one after it" {
  var slots: List<Slot<Model>> = [:skipped(:by_number), :skipped(:after_another)]
  traces = run(edit slots)
  expect report.render(["./page", "cat"], traces, settings, numbered(100), Rate.read("4/m")) == """
       stage   verdict   lines in  lines out  bytes read  bytes written  longest wait
    1  ./page  unjudged         0          0           0              0       unknown
    2  cat     unjudged         0          0           0              0       unknown

    Stage 1 is unjudged.
      It was skipped, so it wasn't run.

    Stage 2 is unjudged.
      It comes after a skipped stage, so it wasn't run. To examine it, leave that stage out.

    The delay can't be estimated.

    """
}
