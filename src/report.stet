// Words the findings for the user.
import printf
import unicode
import ./buffer_size { Agreement }
import ./counters { Counters }
import ./delay { Delay }
import ./doubts
import ./probe { Settings }
import ./rate { Rate }
import ./sample { Sample }
import ./steps
import ./trace { Trace }
import ./trial { Offer }
import ./verdict { Reason, Verdict }

fn counted(count: Int, noun: Str) -> Text {
  "{count.with_commas()} {noun}{if count == 1 { "" } else { "s" }}"
}

fn bytes(count: Int) -> Text { counted(count, "byte") }

fn roughly(wait: Duration) -> Text { Delay.up_to(wait.float_seconds()).describe() }

table title(found: Verdict) -> Str {
  :prompt             => "prompt"
  :block_buffered     => "block buffered"
  :timed(_)           => "timed"
  :timed_on_input(_)  => "timed"
  :holding_everything => "holding everything"
  :unjudged(_)        => "unjudged"
}

table explain(reason: Reason) -> List<Text> {
  :skipped(:by_number)     => ["It was skipped, so it wasn't run."]
  :skipped(:after_another) => ["It comes after a skipped stage, so it wasn't run. To examine it, leave that stage out."]
  :no_input                => ["It received no input."]
  :never_read              => ["It never read its input. Leave out the log's source, or try more --patience."]
  :silent                  => ["It wrote nothing, even when its input closed. Try a sample with lines that it keeps."]
  :only_errors             => [
    "It wrote to standard error, but nothing came out on standard output.",
    "What goes to standard error isn't judged.",
  ]
  :unclear_writes          => [
    "Nothing came through its pipe, and this run can't tell whether its other writes are output.",
    "To examine it, have it print some lines on standard output, with no redirection.",
  ]
  :bursts                  => ["It wrote in bursts, but was never caught holding anything back."]
  :late_once               => ["It wrote during one pause, and not again. Try more --patience or more --lines."]
  :untimed                 => ["It let lines go during a pause, but no timer could be measured. Try more --patience."]
  :lingered                => ["It showed signs of a timer, but a few lines outlasted a pause. It may have a buffer too."]
  :mixed                   => ["It replied at once to some lines, and kept others until its input closed."]
}

fn size_note(found: Agreement, flushes: Size) -> Text {
  from = if found.low == found.high { "" } else { "{found.low.with_commas()} to " }
  "It flushes {from}{bytes(found.high)} at a time: {found.count} of {flushes} flushes agree."
}

fn buffer_note(trace: Trace) -> Text {
  // It gives a size just when there is one, and then it's that size.
  claim match buffer_size.of(trace.history) {
    some(found) => result == size_note(found, buffer_size.flushes(trace.history).size)
    none => result.starts_with("No buffer size is given")
  }

  flushes = buffer_size.flushes(trace.history)
  found = buffer_size.of(trace.history) else {
    writes = trace.history.filter(step => step.output > 0 and step.dose() is not none)
    if 2 * writes.count(step => step.wrote_one_record()) > writes.size {
      return "No buffer size is given, since it writes a line at a time. It may buffer its input."
    }

    if 2 * flushes.size < writes.size {
      return "No buffer size is given, since each flush was several writes. It may buffer its input."
    }

    return "No buffer size is given, since too few flushes agreed. More --lines may help."
  }

  size_note(found, flushes.size)
}

fn late_note(trace: Trace) -> Text {
  late = trace.history.count(step => step.is_late())
  if late >= 2 { return "It wrote {late} times with no new input." }
  "When it was run again, it wrote more than once with no new input."
}

fn evidence(trace: Trace, settings: Settings) -> List<Text> {
  // A size is only given for a stage that's block buffered, and whose own flushes agree on it.
  claim before size_note(found, _) {
    trace.verdict() is :block_buffered
      and buffer_size.flushes_agree_on(trace.history, found.low, found.high)
  }

  held = steps.tally(trace.history).held
  at_close = "{bytes(held)} came out when its input closed."
  match trace.verdict() {
    :prompt => if held > 0 { ["{at_close} That may be a summary, or its last line."] } else { [] }
    :block_buffered => {
      gap = counted(trace.records_to_flush(), "line")
      var notes: List<Text> = [buffer_note(trace), "It took up to {gap} of input to flush."]
      if trace.carried_age() > 0 {
        notes.push("Some lines outlast a flush, so it holds them in more than one place.")
      }

      if buffer_size.of(trace.history) is none {
        notes.push(
          "With no size to go by, a timer of over {settings.patience} would look the same."
        )
      }

      if held > 0 { notes.push(at_close) }
      notes
    }
    :timed(wait) => {
      var notes: List<Text> = [late_note(trace), "Its output took up to about {roughly(wait)}."]
      if trace.restarts() is not :nothing {
        notes.push("Its timer starts again as more lines come, so they all wait for a lull.")
      }

      notes
    }
    :timed_on_input(wait) => [
      "Its timer is under {roughly(wait)}, but is only checked when a line arrives.",
      "So the last lines before a lull wait until it's over.",
    ]
    :holding_everything => [
      at_close,
      "A larger buffer than that, or a timer of over {settings.patience}, would look the same.",
    ]
    :unjudged(reason) => explain(reason)
  }
}

fn mishaps(trace: Trace, settings: Settings) -> List<Text> {
  var notes = List<Text>()
  if trace.longest_work >= 500ms {
    notes.push(
      "It was busy for {roughly(trace.longest_work)} on one dose. Work isn't counted as waiting."
    )
  }

  match trace.cutoff {
    some(:ended_early) => notes.push("It ended before its input did.")
    some(:stopped_reading) => notes.push("It left a dose unread for {settings.patience}.")
    some(:out_of_time) => notes.push("Its feeding was cut short after {settings.time_limit}.")
    none => {}
  }

  if trace.finding is :failed {
    notes.push("It didn't take its input when it was run again, so it may hold lines unseen.")
  }

  match trace.ending {
    :exited(code) => if code != 0 { notes.push("It exited with status {code}.") }
    :killed(signal) => notes.push("It was killed by signal {signal}.")
    :stopped_by_us => notes.push("It didn't end when its input closed, so it was stopped.")
    :skipped(_) => return []  // It didn't end early, since it never began.
  }

  if trace.last_errors.utf8_lossy().trim().lines().last() is some(message) {
    notes.push("Its last message was: {printf.replace_control_chars(message)}")
  }

  notes
}

// Says so wherever the counters in the table aren't just the stage's input and output.
fn counter_notes(trace: Trace) -> List<Text> {
  moved = steps.total_counters(trace.history)
    else return ["Its counters are unknown, since one of its processes was hidden or orphaned."]
  if trace.route is :redirected {
    return ["Nothing came through its pipe, so it's judged by its other writes."]
  }

  fed = steps.bytes_fed(trace.history)
  output = trace.history.sum(step => step.output)
  if moved.read == fed and moved.written == output { return [] }
  ["Its counters differ from its pipes, which carried {bytes(fed)} in and {bytes(output)} out."]
}

// A long script is known by its start.
fn label(command: Str) -> Text {
  line = command.words().list().join(" ")
  if line.size <= 40 { line } else { "{line.first_bytes(37)}..." }
}

fn counter_cell(moved: Counters?, pick: fn(Counters) -> Size) -> Text {
  if moved is some(known) { pick(known).with_commas() } else { "unknown" }
}

fn stage_table(commands: [Text], traces: [Trace], delays: List<Delay>?) -> Text {
  var heading: List<Text> = [
    "", "stage", "verdict", "lines in", "lines out", "bytes read", "bytes written",
  ]
  if delays is not none { heading.push("longest wait") }

  var rows: List<List<Text>> = [heading]
  for at, trace in traces {
    moved = steps.total_counters(trace.history)
    var row: List<Text> = [
      "{at + 1}",
      label(commands[at]),
      title(trace.verdict()),
      steps.records_fed(trace.history).with_commas(),
      if trace.route is :pipe { trace.records_out.with_commas() } else { "unknown" },
      counter_cell(moved, known => known.read),
      counter_cell(moved, known => known.written),
    ]

    if delays is some(known) { row.push(known[at].describe()) }
    rows.push(row)
  }

  unicode.format_table(rows, [:right, :left, :left, :right, :right, :right, :right, :right])
}

fn conclusion(delays: [Delay]) -> Text {
  // A wait that leaves a stage out never passes for the whole.
  claim if delays.any(each => each is :unknown) and result.starts_with("At that rate") {
    result.ends_with("The others may add to that.")
  }

  total = delay.total(delays)
  seconds = match total {
    :up_to(known) | :at_most(known) => known
    :until_closed_or_full => {
      return "A line waits until the input closes, or until a buffer fills that this run didn't fill."
    }
    :unknown => return "The delay can't be estimated."
  }

  wait = if seconds == 0.0 { "doesn't wait" } else { "waits up to about {total.describe()}" }
  if delays.any(each => each is :unknown) {
    "At that rate, a line {wait} in the stages whose wait is known. The others may add to that."
  } else {
    "At that rate, a line {wait}."
  }
}

// What a prompt stage's own words say against it.
fn doubt_notes(trace: Trace, is_last: Bool) -> List<Text> {
  var notes = List<Text>()
  if trace.verdict() is not :prompt { return notes }
  if doubts.wrote_after_later_input(trace) {
    notes.push("It wrote some lines only after later input, so it may hold them.")
  }

  if not is_last and doubts.left_line_unfinished(trace) {
    notes.push("It leaves a line unfinished, so the next stage may hold it.")
  }

  notes
}

// A run can't tell a summary from a last line, or catch a stage that it can't run again.
fn may_hold_unseen(trace: Trace) -> Bool {
  trace.verdict() is :prompt and (steps.tally(trace.history).held > 0 or trace.finding is :failed)
}

pub fn render(
  commands: [Text],
  traces: [Trace],
  settings: Settings,
  sample: Sample,
  log_rate: Rate?,
) -> Text {
  require commands.size == traces.size > 0
  claim never uses size_note except [evidence]

  delays = log_rate.map(given => delay.of_stages(traces, sample.lines.size, given))
  var text = stage_table(commands, traces, delays), warnings = ""
  for at, trace in traces {
    doubted = doubt_notes(trace, is_last: at == traces.size - 1)
    if may_hold_unseen(trace) or not doubted.is_empty() {
      warnings.add("Stage {at + 1} may hold lines that this run couldn't see.\n")
    }

    var remarks = evidence(trace, settings) + doubted
    if delays is some(known) and known[at] is :at_most(_) {
      remarks.push(
        "Its wait may be well over the truth, since this run can't show when a timer's lines arrived."
      )
    }

    remarks.append(counter_notes(trace) + mishaps(trace, settings))
    if not remarks.is_empty() {
      text.add("\nStage {at + 1} is {title(trace.verdict())}.\n")
      for remark in remarks { text.add("  {remark}\n") }
    }
  }

  known = delays else return text
  text.add("\n")
  is_buffered = traces.any(trace => trace.verdict() is :block_buffered | :timed_on_input(_))
  if is_buffered and sample.lines.size >= sample.budget {
    text.add("The sample was only read as far as --lines. Any later lines may wait longer.\n")
  }

  text.add("{conclusion(known)}\n{warnings}")
  text
}

pub const nothing_to_remedy =
  "No stage is block buffered or holding everything, so no remedy was tried.\n"

// What came of trying remedies on the stage at a position.
pub fn remedy_lines(at: Size, found: Offer?) -> Text {
  offer = found else return "No remedy was found for stage {at + 1}.\n"
  effect = match offer.effect {
    :prompt => "is prompt"
    :holds_less => "holds less"
  }

  line = "Stage {at + 1} {effect} as: {offer.command}\n"
  if offer.is_compared { return line }
  "{line}  Its output couldn't be compared, so check that it's the same.\n"
}

pub fn remedied_pipeline(stages: [Text]) -> Text {
  "\nWith remedies, the pipeline is:\n  {stages.join(" | ")}\n\n"
}
