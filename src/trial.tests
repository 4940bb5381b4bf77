import ./logs { numbered }
import ./models { Habit, Model }

const quick = Settings { patience: 300ms, keeps_whole: true }
const buffered = Model { habit: :blocks(4096) }
const cured = Model { habit: :at_once }

data CantStart {}

// A command that can't be started has no model.
data Command { model: Model? }

Command is Starter {
  fn start(self) -> Model fails CantStart { copy (@model else fail CantStart {}) }
}

fn first_run_of(stage: Model, settings: Settings = quick) -> Trace {
  var stages: List<Model> = [stage]
  bench.run(edit stages, numbered(500, budget: 1000), settings, [stage])[0]
}

// Each remedy's command is its position. With no remedy, the stage goes on to behave as `plain`.
fn offer_for(
  first_run: Trace,
  plain: Model,
  remedies: List<Model?>,
  settings: Settings = quick,
) -> Offer? {
  expect needs_remedy(first_run)
  subject = Subject { command: "plain", first_run, is_last: true }
  subject.find_remedy(List.filled_by(remedies.size, at => "{at}"), settings, command => {
    at = command.to_int() else return Command { model: plain }
    Command { model: remedies[at] }
  })
}

fn offer_among(remedies: List<Model?>, stage: Model = buffered) -> Offer? {
  offer_for(first_run_of(stage), stage, remedies)
}

fn prompt_as(command: Str, is_compared: Bool = true) -> Offer {
  Offer { command, effect: :prompt, is_compared }
}

type Buffering = as_before | a_bit_less | far_less | no_buffer | by_timer | until_closed
type Harm = harmless | extra_byte | heading | other_status | cant_start
type Remedies = List<(Buffering, Harm)> where it.size <= 4

table habit_with(buffering: Buffering) -> Habit {
  :as_before    => :blocks(4096)
  :a_bit_less   => :blocks(2400)
  :far_less     => :blocks(1024)
  :no_buffer    => :at_once
  :by_timer     => :timer(100ms)
  :until_closed => :at_close
}

fn remedy_of(buffering: Buffering, harm: Harm) -> Model? {
  habit = habit_with(buffering)
  match harm {
    :harmless => Model { habit }
    :extra_byte => Model { habit, summary: "\n" }
    :heading => Model { habit, heading: "errors:\n" }
    :other_status => Model { habit, exit_code: 1 }
    :cant_start => none
  }
}

test "the first harmless remedy that's prompt is offered, or else the first that holds less" (
  remedies: Remedies,
  held_everything: Bool,
  summary_varies: Bool,
) {
  set_time_limit(120s)
  stage = if held_everything { Model { habit: :at_close } } else { buffered }
  first_run = first_run_of(if summary_varies { Model { ..stage, summary: "first" } } else { stage })

  is_left = remedies.map(((_, harm)) => {
    harm is :harmless or (summary_varies and harm is :extra_byte | :heading)
  })

  var prompt = List<Offer>(), holding_less = List<Offer>()
  for at, (buffering, _) in remedies {
    if not is_left[at] { continue }
    offer = prompt_as("{at}", is_compared: not summary_varies)
    if buffering is :no_buffer { prompt.push(offer) }
    if buffering is :far_less or (held_everything and buffering is :as_before | :a_bit_less) {
      holding_less.push(Offer { ..offer, effect: :holds_less })
    }
  }

  tried = remedies.map(((buffering, harm)) => remedy_of(buffering, harm))
  expect offer_for(first_run, stage, tried) == (prompt + holding_less).first()
}

test "halving the lines that it takes to flush is just enough" {
  settings = Settings { ..quick, largest_dose: 1 }
  stage = Model { habit: :whole_lines(40 * 45) }
  remedies: List<Model?> = [
    Model { habit: :whole_lines(21 * 45) },
    Model { habit: :whole_lines(20 * 45) },
  ]
  expect offer_for(first_run_of(stage, settings), stage, remedies, settings)
    == Offer { command: "1", effect: :holds_less, is_compared: true }
}

test "a heading is the same output, whether it's written before the first dose or after" {
  remedies: List<Model?> = [Model { ..cured, heading: "b\n" }, Model { ..cured, heading: "a\n" }]
  expect offer_among(remedies, Model { ..buffered, heading: "a\n" }) == prompt_as("1")
}

test "output is compared past what's kept of a stream" {
  settings = Settings { ..quick, most_bytes: 20_000 }
  stage = Model { habit: :at_close, summary: "a" }
  remedies: List<Model?> = [Model { ..cured, summary: "b" }, Model { ..cured, summary: "a" }]
  expect offer_for(first_run_of(stage, settings), stage, remedies, settings) == prompt_as("1")
}

test "a stage that ends early, or with a failure, has a remedy that does the same" {
  stage = Model { ..buffered, quits_after: 400, exit_code: 3 }
  remedies: List<Model?> = [
    Model { ..cured, quits_after: 400 },
    Model { ..cured, quits_after: 399, exit_code: 3 },
    Model { ..cured, quits_after: 400, exit_code: 3 },
  ]
  expect offer_among(remedies, stage) == prompt_as("2")
}

test "a run that's short of time isn't taken for one whose output differs" {
  settings = Settings { ..quick, time_limit: 1s }
  first_run = first_run_of(buffered, settings)
  slow = Model { ..cured, work: 20ms }
  remedies: List<Model?> = [Model { ..slow, summary: "\n" }, Model { ..slow, work: 200ms }, slow]
  expect offer_for(first_run, Model { ..buffered, work: each(20ms, 200ms) }, remedies, settings)
    == prompt_as("2")
}

test "a stage that fails when it's run again isn't taken for one whose output differs" {
  broken = Model { ..buffered, keeps_one_in: 0, exit_code: 1 }
  expect offer_for(first_run_of(buffered), broken, [Model { ..cured, summary: "\n" }]) is none
}

test "nothing more is run once a remedy is prompt" {
  first_run = first_run_of(buffered)
  subject = Subject { command: "plain", first_run, is_last: true }
  offer = subject.find_remedy(["first", "second"], quick, command => {
    if command == "first" { cured } else { panic("{command} was run") }
  })

  expect offer == prompt_as("first")
}

type Few = Int where 2 <= it <= 6
type MildScarcity = Int where 1 <= it <= 20
type SmallHoard = batch | small_buffer | last_line

test "a remedy that does nothing isn't offered, however its stage's lines arrive" (
  hoard: SmallHoard,
  lines: Few,
  keeps_one_in: MildScarcity,
  is_behind_buffer: Bool,
  wants_delay: Bool,
) {
  set_time_limit(120s)
  habit: Habit = match hoard {
    :batch => :joins(lines, ' ')
    :small_buffer => :whole_lines(45 * lines)
    :last_line => :one_behind
  }

  ahead = if is_behind_buffer { buffered } else { cured }
  fresh: List<Model> = [Model { ..ahead, keeps_one_in }, Model { habit }]
  settings = Settings { ..quick, wants_delay }
  var stages = copy fresh
  first_run = bench.run(edit stages, numbered(500), settings, fresh)[1]
  if needs_remedy(first_run) {
    expect offer_for(first_run, fresh[1], [fresh[1]], settings) is none
  }
}

test "a stage that took no lines to flush can't take half as many" {
  first_run = Trace { ..first_run_of(buffered), finding: :caught(:within(0)) }
  expect needs_remedy(first_run) and effect_of(first_run, first_run) is none
}

test "a trial gets the very doses that its stage had in the pipeline" (keeps_one_in: MildScarcity) {
  fresh: List<Model> = [Model { ..cured, keeps_one_in }, buffered]
  var stages = copy fresh
  first_run = bench.run(edit stages, numbered(500), quick, fresh)[1]
  subject = Subject { command: "plain", first_run, is_last: true }
  judged = subject.judge("remedy", quick, _ => cured)
  expect judged.history.filter_map(step => step.dose())
    == first_run.history.filter_map(step => step.dose())
}
