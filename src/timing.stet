// Finds a stage's timer, and measures it, by running the stage again.
//
// The first run pauses only a few times, and can't know whether a filter has anything to write
// then. Afterwards we know which input gives it something. That's fed all at once, so that it
// doesn't matter where in it the kept lines are.
import ./bench { Stage, Trace }
import ./holding { Suspect }
import ./probe { Settings }
import ./recorder
import ./rerun { Rerun }
import ./steps { Step }

const most_batches_checked = 3

fn longest_late(history: [Step]) -> Duration? {
  history
    .filter_map(step => {
      if step.output > 0 and step.cause is :pause(wait) { wait } else { none }
    })
    .max()
}

// How many records had been fed when output came during a pause. A run ends at the first write of
// its last pause, so if much was left, it's that pause which has to be seen through.
fn late_position(history: [Step]) -> Size? {
  at = try if steps.tally(history).kept_little() {
    history.find_where(step => step.is_late())
  } else {
    history.find_last_where(step => step.is_late())
  }

  Size(steps.records_fed(history[..at]))
}

// What a stage did with some records, when it was closed just after them.
data Glance {
  written: Int,      // bytes, before the close
  is_holding: Bool,  // The close brought out more than a summary.
}

fn glance<S: Stage>(take stage: S, records: Size, trace: Trace, settings: Settings) -> Glance {
  var run = Rerun.new(trace, settings)
  run.pour(edit stage, trace.transcript.stretch(0, records))
  written = steps.tally(run.listen(edit stage, recorder.reply_time)).before_close()
  closing = run.finish(stage)

  // A summary is no larger than at the end of the first run, and wasn't written before that.
  first_run = steps.tally(trace.history)
  earlier = trace.transcript.output.first_items(first_run.before_close())
  is_from_earlier = not closing.bytes.is_empty() and earlier.contains(closing.bytes)
  Glance { written, is_holding: closing.size > first_run.held or is_from_earlier }
}

// Feeds the stage these records twice, and returns how long it kept them the second time. The first
// may find it starting up, or its timer partway through.
fn measure<S: Stage>(take stage: S, records: Size, trace: Trace, settings: Settings) -> Duration? {
  input = trace.transcript.stretch(0, records)
  pause = settings.patience + recorder.reply_time
  var run = Rerun.new(trace, settings), wait: Duration? = none
  run.pour(edit stage, input)
  if longest_late(run.listen(edit stage, pause, until_late: true)) is not none {
    run.pour(edit stage, input)
    wait = longest_late(run.listen(edit stage, pause))
  }

  // What outlasts a pause isn't the timer's. A little may be a summary, if the first run agrees.
  held = run.finish(stage).size
  first_run = steps.tally(trace.history)
  if held == 0 or (first_run.kept_little() and held <= first_run.largest_dose) {
    wait
  } else {
    none
  }
}

// Measures a timer that went off in the first run. A stage whose writes look like replies may
// only have a heartbeat, or no clock at all. So it isn't waited for unless a glance shows more.
pub fn of_writes<S: Stage, E>(
  trace: Trace,
  suspects: [Suspect],
  settings: Settings,
  restart: fn() -> S fails E,
) -> Duration? {
  late = late_position(trace.history)
  if late is some(records) {
    if trace.verdict() is not :prompt or glance(restart(), records, trace, settings).is_holding {
      return measure(restart(), records, trace, settings)
    }
  }

  write = try suspects.first()
  seen = glance(restart(), write.end, trace, settings)
  has_come_again = 2 * (seen.written - write.offset) >= write.size
  may_be_heartbeat = late is not none and not seen.is_holding
  if has_come_again or may_be_heartbeat { return none }
  measure(restart(), write.end, trace, settings)
}

// Measures the timer of a stage that also writes when its batch is full. The timer may then never
// have gone off, or the input that was tried may have filled its batches exactly.
pub fn of_batches<S: Stage, E>(
  trace: Trace,
  suspects: [Suspect],
  settings: Settings,
  restart: fn() -> S fails E,
) -> Duration? {
  for write in suspects.first_items(most_batches_checked) {
    if glance(restart(), write.late, trace, settings).is_holding {
      return measure(restart(), write.late, trace, settings)
    }
  }

  none
}
