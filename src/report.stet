// Words the findings for the user.
import unicode
import ./bench { Trace }
import ./buffer_size
import ./counters { Counters }
import ./probe { Settings }
import ./steps
import ./verdict { Doubt, Verdict }

fn bytes(count: Int) -> Text {
  "{count.with_commas()} {if count == 1 { "byte" } else { "bytes" }}"
}

table title(found: Verdict) -> Str {
  :prompt             => "prompt"
  :block_buffered     => "block buffered"
  :timed(_)           => "timed"
  :holding_everything => "holding everything"
  :unjudged(_)        => "unjudged"
}

table reason(doubt: Doubt) -> Str {
  :no_input   => "It received no input."
  :never_read => "It never read its input. If it's the log's source, leave it out."
  :silent     => "It wrote nothing, even when its input closed. Try a sample with lines that it keeps."
  :bursts     => "It wrote in bursts, but was never caught holding anything back."
  :late_once  => "It wrote during one pause, and not again. Try more --patience or more --lines."
  :mixed      => "It replied at once to some lines, and kept others until its input closed."
}

fn buffer_note(trace: Trace) -> Text {
  flushes = buffer_size.flushes(trace.history)
  found = buffer_size.agreement(flushes)
    else return "No buffer size is given, since that takes {buffer_size.flushes_needed} flushes that agree."
  from = if found.low == found.high { "" } else { "{found.low.with_commas()} to " }
  "It flushes {from}{bytes(found.high)} at a time: {found.count} of {flushes.size} flushes agree."
}

fn evidence(trace: Trace, found: Verdict, settings: Settings) -> List<Text> {
  held = steps.tally(trace.history).held
  at_close = "{bytes(held)} came out when its input closed."
  match found {
    :prompt => if held > 0 { ["{at_close} That may be a summary, or its last line."] } else { [] }
    :block_buffered => if held > 0 { [buffer_note(trace), at_close] } else { [buffer_note(trace)] }
    :timed(_) => ["It wrote {trace.history.count(step => step.is_late())} times with no new input."]
    :holding_everything => [
      at_close,
      "A larger buffer than that, or a timer of over {settings.patience}, would look the same.",
    ]
    :unjudged(doubt) => [reason(doubt)]
  }
}

fn mishaps(trace: Trace, settings: Settings) -> List<Text> {
  var notes = List<Text>()
  match trace.cutoff {
    some(:ended_early) => notes.push("It ended before its input did.")
    some(:stopped_reading) => notes.push("It left a dose unread for {settings.patience}.")
    some(:out_of_time) => notes.push("Its feeding was cut short after {settings.time_limit}.")
    none => {}
  }

  match trace.ending {
    :exited(code) => if code != 0 { notes.push("It exited with status {code}.") }
    :killed(signal) => notes.push("It was killed by signal {signal}.")
    :stopped_by_us => notes.push("It didn't end when its input closed, so it was stopped.")
  }

  notes
}

// A long script is known by its start.
fn label(command: Str) -> Text {
  line = command.words().list().join(" ")
  if line.size <= 40 { line } else { "{line.first_bytes(37)}..." }
}

fn counter_cell(moved: Counters?, pick: fn(Counters) -> Size) -> Text {
  if moved is some(known) { pick(known).with_commas() } else { "unknown" }
}

pub fn render(commands: [Text], traces: [Trace], settings: Settings) -> Text {
  require commands.size == traces.size

  var rows: List<List<Text>> = [
    ["", "stage", "verdict", "lines in", "lines out", "bytes read", "bytes written"],
  ]
  var notes = ""
  for at, trace in traces {
    found = verdict.judge(trace.history, trace.has_read)
    moved = steps.total_counters(trace.history)
    rows.push([
      "{at + 1}",
      label(commands[at]),
      title(found),
      steps.records_fed(trace.history).with_commas(),
      trace.records_out.with_commas(),
      counter_cell(moved, known => known.read),
      counter_cell(moved, known => known.written),
    ])

    remarks = evidence(trace, found, settings) + mishaps(trace, settings)
    if not remarks.is_empty() {
      notes.add("\nStage {at + 1} is {title(found)}.\n")
      for remark in remarks { notes.add("  {remark}\n") }
    }
  }

  unicode.format_table(rows, [:right, :left, :left, :right, :right, :right, :right]) + notes
}
