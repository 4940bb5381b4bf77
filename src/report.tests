import ./bench
import ./histories { close, dose, silence, spaced }
import ./logs { Bunches, Quiet, bunched, log_of, numbered }
import ./models { Habit, Model, for_errors }
import ./steps { Step }

const log = Sample { lines: [copy "a\n".bytes], budget: 1000 }

fn ended(history: List<Step>, held: Size) -> List<Step> {
  history + [Step { cause: :close, output: held, counters: Counters { written: held } }]
}

test "the whole report for a buffered filter and a stage that got nothing" {
  traces: List<Trace> = [
    Trace {
      history: ended(spaced([4096, 4096, 4096]), 312),
      records_out: 246,
      finding: :caught(:by_flush(0)),
    },
    Trace { history: ended([], 0), ending: :exited(127), last_errors: "sh: \u{1b}x\n".bytes },
  ]

  expect render(["grep  ERROR ", "nosuch"], traces, Settings {}, log, Rate.read("4/m")) == """
       stage       verdict         lines in  lines out  bytes read  bytes written  longest wait
    1  grep ERROR  block buffered       246        246      12,300         12,600      20.5 min
    2  nosuch      unjudged               0          0           0              0       unknown

    Stage 1 is block buffered.
      It flushes 4,096 bytes at a time: 3 of 3 flushes agree.
      It took up to 82 lines of input to flush.
      312 bytes came out when its input closed.

    Stage 2 is unjudged.
      It received no input.
      It exited with status 127.
      Its last message was: sh: \u{fffd}x

    At that rate, a line waits up to about 20.5 min in the stages whose wait is known. The others may add to that.

    """
}

test "a missing buffer size is explained" {
  expect buffer_note(Trace { history: spaced([4096, 4096]) }).contains("too few flushes agreed")

  by_lines = silence(40) + dose(4100, writes: 82)
  expect buffer_note(Trace { history: by_lines + by_lines + by_lines }).contains("buffer its input")

  one_line = silence(40) + [Step { ..dose(48)[0], records: 1 }]
  expect buffer_note(Trace { history: one_line + one_line + one_line }).contains("a line at a time")
}

test "a buffer is said to look like a long timer just when it has no size" (flushes: List<Bool>) {
  history = ended(spaced(flushes.map(is_full => if is_full { 4096 } else { 3000 }) + [4096]), 312)
  trace = Trace { history, finding: :caught(:by_flush(0)) }
  text = render(["filter"], [trace], Settings { patience: 3s }, log, none)
  expect text.contains("a timer of over 3s would look the same") != text.contains("It flushes")
}

test "counters that are unknown for one step are given no total" {
  text = render(["cat"], [Trace { history: dose(100) + close(0) }], Settings {}, log, none)
  expect text.contains("unknown        unknown") and text.contains("Its counters are unknown")
}

test "an estimate from part of the sample says so" {
  trace = Trace { history: ended(spaced([4096, 4096, 4096]), 312), finding: :caught(:by_flush(0)) }
  text = render(["grep x"], [trace], Settings {}, Sample { ..log, budget: 1 }, Rate.read("4/m"))
  expect text.contains("Any later lines may wait longer.\nAt that rate")
}

type Seen = prompt | buffered | holding | unjudged

table trace_of(seen: Seen) -> Trace {
  :prompt   => Trace { history: ended(dose(100), 0) }
  :buffered => Trace { history: ended(spaced([4096]), 312), finding: :caught(:by_flush(0)) }
  :holding  => Trace { history: ended(silence(50), 2400) }
  :unjudged => Trace { history: ended(silence(50), 0) }
}

test "no report says for certain that a line waits for the close" (
  before: Seen,
  after: List<Seen>,
) {
  stages = [before, Seen.holding] + after.first_items(2)
  commands = stages.map(_ => copy "stage")
  lines = render(
    commands,
    stages.map(seen => Trace { ..trace_of(seen), records_out: 100 }),
    Settings {},
    log,
    Rate.read("4/m"),
  ).lines()
  for at, seen in stages {
    expect lines[at + 1].ends_with("until closed or full") == (seen == :holding)
  }

  expect lines.last()
    == "A line waits until the input closes, or until a buffer fills that this run didn't fill."
}

type Flush = small | full | nearly_full
type Found = caught | released | not_caught

test "a report only names a size that three flushes and most of them had" (
  flushes: List<Flush>,
  finding: Found,
) {
  sizes = flushes.map(flush => match flush {
    :small => Size(300)
    :full => 4096
    :nearly_full => 4090
  })

  trace = Trace {
    history: ended(spaced(sizes), 312),
    finding: match finding {
      :caught => :caught(:by_flush(0))
      :released => :released
      :not_caught => :not_caught
    },
  }

  text = render(["filter"], [trace], Settings {}, log, none)
  small = flushes.count(flush => flush == :small)
  large = flushes.size - small
  expect text.contains("It flushes 300 bytes")
    == (finding == :caught and small >= 3 and small > large)
  expect text.contains("It flushes 4,09") == (finding == :caught and large >= 3 and large > small)
}

// The remarks by which a prompt stage's paragraph says that it may hold lines.
const cautions: List<Text> = ["That may be a summary", "it may hold lines unseen"]

test "a report with a wait ends by naming each prompt stage whose paragraph has a caution" (
  first: (Seen, Bool, Bool),
  others: List<(Seen, Bool, Bool)>,
  has_rate: Bool,
) {
  traces = ([first] + others.first_items(3)).map(((seen, has_summary, has_failed)) => {
    var trace = Trace { ..trace_of(seen), records_out: 100 }
    if seen is :prompt and has_summary { trace.history = ended(dose(100), 5) }
    if seen is not :buffered and has_failed { trace.finding = :failed }
    trace
  })

  log_rate = if has_rate { Rate.read("4/m") } else { none }
  text = render(traces.map(_ => copy "stage"), traces, Settings {}, log, log_rate)
  var warnings = List<Text>()
  for paragraph in text.split_text("\n\n") {
    (stage, some(remarks)) = paragraph.cut_text(" is prompt.\n") else continue
    if has_rate and cautions.any(caution => remarks.contains(caution)) {
      warnings.push("{stage} may hold lines that this run couldn't see.\n")
    }
  }

  expect text.count("that this run couldn't see") == warnings.size
  expect text.ends_with(warnings.join(""))
}

test "a prompt stage that can't be run again is warned of, whatever it was run again for" {
  filter = Model { habit: :at_once, keeps_one_in: 20 }
  var stages: List<Model> = [filter, each(filter, Model { habit: :at_once, heartbeat: 200ms })]
  settings = Settings { patience: 300ms }
  traces = bench.run(edit stages, numbered(500), settings, [filter, Model { habit: :deaf }])
  expect render(["first", "second"], traces, settings, log, Rate.read("4/m"))
    .ends_with("a line doesn't wait.\nStage 2 may hold lines that this run couldn't see.\n")
}

test "a silent stage is said to have written nothing just when it wrote no message either" (
  errors: List<u8>,
) {
  trace = Trace { ..trace_of(:unjudged), last_errors: errors }
  remarks = evidence(trace, Settings {}).join(" ")
  expect remarks.contains("It wrote nothing") == errors.is_empty()
  expect remarks.contains("standard error isn't judged") != errors.is_empty()
}

const all_clear = "At that rate, a line doesn't wait.\n"

// Runs the stages on one pass of a log whose lines all differ.
fn report_on(edit stages: List<Model>, errors: [Bool]) -> Text {
  sample = log_of(errors, errors.size)
  traces = models.examine(edit stages, sample)
  render(stages.map(_ => copy "stage"), traces, Settings {}, sample, Rate.read("90/m"))
}

type ShortBatch = Int where 1 <= it <= 8

test "there's no all-clear for a stage that wrote a line after later input, however it held it" (
  lines: ShortBatch,
  bunches: Bunches,
  tail: Quiet,
  passes_others: Bool,
  drops_held: Bool,
) {
  set_time_limit(120s)
  habit = each(Habit.joins(lines, '\n'), Habit.one_behind)
  var stages: List<Model> = [Model { habit, keeps_only_errors: true, passes_others, drops_held }]
  text = report_on(edit stages, bunched(bunches, tail))
  if stages[0].wrote_old_lines { expect not text.ends_with(all_clear) }
}

test "stages that write each line at once get the all-clear, however often the log comes round" (
  bunches: Bunches,
  tail: Quiet,
  passes_others: Bool,
  is_colored: Bool,
) {
  around = if is_colored { ("\u{1b}[31m", "\u{1b}[0m") } else { ("", "") }
  filter = Model { habit: :at_once, keeps_only_errors: true, passes_others, around }
  var stages: List<Model> = [filter, Model { habit: :at_once }]
  sample = log_of(bunched(bunches, tail), 4000)
  traces = models.examine(edit stages, sample)
  expect render(["filter", "cat"], traces, Settings {}, sample, Rate.read("90/m"))
    .ends_with(all_clear)
}

type MissingBytes = Int where 1 <= it <= 40  // bytes, which leaves the start of a line

test "there's no all-clear if the next stage has to wait for the end of a line, whatever it lacks" (
  missing: MissingBytes,
  bunches: Bunches,
  tail: Quiet,
  is_behind_filter: Bool,
) {
  set_time_limit(120s)
  filter = models.filter
  joiner = Model { ..filter, habit: :unfinished(missing), drops_held: true }
  var stages = for_errors(joiner, is_the_filter: not is_behind_filter) + [filter]
  expect not report_on(edit stages, bunched(bunches, tail)).ends_with(all_clear)
}
