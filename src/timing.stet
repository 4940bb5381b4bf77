// Finds a stage's timer, and measures it, by running the stage again.
//
// The first run pauses only a few times, and can't know whether a filter has anything to write
// then. Afterwards we know which input gives it something. That's fed all at once, so that it
// doesn't matter where in it the kept lines are.
import ./closing { Closing }
import ./origins
import ./recorder
import ./records
import ./rerun { Glance, Inquiry, Rerun, Stalled }
import ./stage { Stage, Starter }
import ./steps { Step }
import ./suspects
import ./trace { Trace }
import ./transcript { Transcript }

const most_batches_checked = 3

// The figures in a summary may make it this many bytes longer than it is with no input.
pub const summary_growth = 16

// What makes a timer start again before it has gone off.
pub type Restarts = nothing | kept_lines | any_line

pub data Timer { wait: Duration, restarts: Restarts = :nothing }

pub type Timing =
  | unseen
  | lingered  // A few lines were still there after a pause, so no timer says how long they wait.
  | stalled   // The stage didn't take its input again.
  | found(Timer)

fn longest_late(history: [Step]) -> Duration? {
  claim (result is not none) == history.any(step => step.is_late())
  claim every step in history {
    if step.output > 0 and step.cause is :pause(wait) {
      result is some(longest) and wait <= longest
    }
  }

  history
    .filter_map(step => {
      if step.output > 0 and step.cause is :pause(wait) { wait } else { none }
    })
    .max()
}

// How many records had been fed when output came during a pause. A run ends at the first write of
// its last pause, so if much was left, it's that pause which has to be seen through. What a slow
// stage left may only be a backlog.
fn late_position(history: [Step], is_slow: Bool) -> Size? {
  at = try if is_slow or steps.tally(history).kept_little() {
    history.find_where(step => step.is_late())
  } else {
    history.find_last_where(step => step.is_late())
  }

  Size(steps.records_fed(history[..at]))
}

fn was_written_before(closing: Closing, trace: Trace) -> Bool {
  earlier = trace.transcript.output.first_items(steps.tally(trace.history).before_close())
  not closing.bytes.is_empty() and earlier.contains(closing.bytes)
}

// A summary is no larger than at the end of the first run, and wasn't written before that.
fn is_more_than_summary(closing: Closing, trace: Trace) -> Bool {
  closing.size > steps.tally(trace.history).held or was_written_before(closing, trace)
}

// Closes the stage once it has had time to reply to the first so many records.
fn glance_after<S: Starter>(inquiry: Inquiry<S>, fed: Size) -> Glance {
  inquiry.glance(inquiry.first_run.transcript.stretch(0, fed), recorder.reply_time)
}

// Whether the stage has something in hand after the first so many records.
fn is_holding_after<S: Starter>(inquiry: Inquiry<S>, fed: Size) -> Bool {
  is_more_than_summary(glance_after(inquiry, fed).closing, inquiry.first_run)
}

// Whether a closing is more than a short summary, which may be half as long again as the first
// run's.
fn has_lines(closing: Closing, trace: Trace) -> Bool {
  first_run = steps.tally(trace.history)
  summary = if first_run.kept_little() { first_run.held } else { 0 }
  2 * closing.size > 3 * summary or was_written_before(closing, trace)
}

// The shortest start of the input that leaves the stage with lines to write, or else all of it.
//
// A timer lets those few go, and a buffer behind it doesn't. More lines may fill that buffer
// exactly, or leave so little in it that it passes for a summary.
pub fn least_held<S: Starter>(inquiry: Inquiry<S>, input: Transcript, records: Size) -> List<u8> {
  start = Clock.monotonic()
  var too_few: Size = 0, enough = records
  while enough - too_few > 1 and Clock.monotonic() - start < inquiry.settings.time_limit {
    middle = (too_few + enough) / 2
    closing = inquiry.glance(input.stretch(0, middle)).closing
    if has_lines(closing, inquiry.first_run) { enough = middle } else { too_few = middle }
  }

  input.stretch(0, enough)
}

// Feeds the stage twice, and finds how long it kept the second dose. The first may find it starting
// up, or its timer partway through.
fn time<S: Starter>(inquiry: Inquiry<S>, first: [u8], second: [u8]) -> Timing {
  // A timer is only found if the stage wrote during both pauses, and its wait covers each write of
  // the second.
  claim if succeeds and result is :found(timer) {
    Rerun.pour.calls.size == 2
      and Rerun.listen.calls.size == 2
      and (every Rerun<S.Running>.listen returned history { history.any(step => step.is_late()) })
      and last Rerun<S.Running>.listen returned second_time
      and every step in second_time {
        if step.output > 0 and step.cause is :pause(wait) { wait <= timer.wait }
      }
  }

  // And only if the close then brought out nothing, or no more than a dose in both runs.
  claim if succeeds and result is :found(_) {
    first_run = steps.tally(inquiry.first_run.history)
    last Rerun<S.Running>.finish returned closing
      and (closing.size == 0 or max(closing.size, first_run.held) <= first_run.largest_dose)
  }

  pause = inquiry.settings.patience + recorder.reply_time
  var run = inquiry.start()
  run.pour(first)
  if longest_late(run.listen(pause, until_late: true)) is none {
    return if has_lines(run.finish(), inquiry.first_run) { :lingered } else { :unseen }
  }

  run.pour(second)
  late = longest_late(run.listen(pause))

  // What outlasts a pause isn't the timer's. A little may be a summary, if the first run agrees.
  held = run.finish().size
  first_run = steps.tally(inquiry.first_run.history)
  is_little = first_run.kept_little() and held <= first_run.largest_dose
  if late is some(wait) and (held == 0 or is_little) { :found(Timer { wait }) } else { :unseen }
}

// Whether the stage keeps `input` for over twice its timer, so long as `more` keeps coming.
fn is_put_off<S: Stage>(edit run: Rerun<S>, input: [u8], more: [u8], wait: Duration) -> Bool {
  interval = wait * 2 / 5
  run.pour(input)
  if longest_late(run.listen(interval)) is not none { return false }
  for _ in 0..5 {
    run.pour(more)
    if run.listen(interval).any(step => step.output > 0) { return false }
  }

  longest_late(run.listen(wait * 2, until_late: true)) is not none
}

// Tries a line that the stage keeps, and then one that it discards. If it isn't known which those
// are, any line is taken to do what the whole input does.
fn restarts<S: Stage>(edit run: Rerun<S>, input: [u8], wait: Duration, trace: Trace) -> Restarts {
  placed = origins.of(trace) else []
  last = placed.last() else {
    return if is_put_off(edit run, input, input, wait) { :any_line } else { :nothing }
  }

  kept = trace.transcript.stretch(last - 1, last)
  if not is_put_off(edit run, input, kept, wait) { return :nothing }

  // This is empty if the stage keeps every line.
  before = origins.first_unused(placed)
  discarded = trace.transcript.stretch(before, before + 1)
  if is_put_off(edit run, input, discarded, wait) { :any_line } else { :kept_lines }
}

// Measures the timer that keeps some of the first so many records, if there is one.
fn measure<S: Starter>(inquiry: Inquiry<S>, fed: Size) -> Timing {
  trace = inquiry.first_run
  input = trace.transcript.stretch(0, fed)
  least = least_held(inquiry, Transcript { input }, fed)

  // A slow stage would add its time over the lines before the one that it keeps.
  line = records.last(least)
  var timing = if trace.is_slow { time(inquiry, line, line) } else { :unseen }
  is_one_line = timing is not :unseen
  if not is_one_line { timing = time(inquiry, least, input) }

  // A stage that keeps lines at random may have kept none of those few this time.
  if timing is :unseen and least != input { timing = time(inquiry, input, input) }

  :found(Timer { wait, .. }) = timing else return timing
  if not inquiry.settings.wants_delay { return timing }

  var run = inquiry.start()
  held = if is_one_line { line } else { input[..] }
  timer = Timer { wait, restarts: restarts(edit run, held, wait, trace) }
  _ = run.finish()
  :found(timer)
}

// Measures a timer that went off in the first run. A stage whose writes look like replies may
// only have a heartbeat, or no clock at all. So it isn't waited for unless a glance shows more.
fn measure_writes<S: Starter>(inquiry: Inquiry<S>) -> Timing {
  trace = inquiry.first_run
  late = late_position(trace.history, trace.is_slow)
  if late is some(records) {
    if trace.verdict() is not :prompt or is_holding_after(inquiry, records) {
      return measure(inquiry, records)
    }
  }

  write = suspects.of(trace, inquiry.settings.largest_dose).first()?.write else return :unseen
  seen = glance_after(inquiry, write.end)
  has_come_again = 2 * (seen.written - write.offset) >= write.size
  may_be_heartbeat = late is not none and not is_more_than_summary(seen.closing, trace)
  if has_come_again or may_be_heartbeat { return :unseen }
  measure(inquiry, write.end)
}

pub fn of_writes<S: Starter>(inquiry: Inquiry<S>) -> Timing {
  measure_writes(inquiry) catch Stalled(_) { :stalled }
}

// Measures the timer of a stage that also writes when its batch is full. The timer may then never
// have gone off, or the input that was tried may have filled its batches exactly.
fn measure_batches<S: Starter>(inquiry: Inquiry<S>) -> Timing {
  all = suspects.of(inquiry.first_run, inquiry.settings.largest_dose)
  for suspect in all.first_items(most_batches_checked) {
    if is_holding_after(inquiry, suspect.late) { return measure(inquiry, suspect.late) }
  }

  :unseen
}

pub fn of_batches<S: Starter>(inquiry: Inquiry<S>) -> Timing {
  measure_batches(inquiry) catch Stalled(_) { :stalled }
}

// Whether so many bytes are more than the stage's summary, and it still has more after a pause.
fn outlasts_pause<S: Starter>(inquiry: Inquiry<S>, held: Size) -> Bool {
  bare = glance_after(inquiry, 0).closing.size
  summary = if bare == 0 { 0 } else { bare + summary_growth }
  if held <= summary { return false }

  pause = inquiry.settings.patience + recorder.reply_time
  inquiry.glance(inquiry.first_run.transcript.input, pause).closing.size > summary
}

// Whether the little that the first run left at its close is more than a summary, and outlasts a
// pause. A heartbeat beside a buffer that never filled looks like a timer in every other way.
pub fn leaves_lines<S: Starter>(inquiry: Inquiry<S>) -> Bool {
  first_run = steps.tally(inquiry.first_run.history)
  if first_run.held == 0 or not first_run.kept_little() { return false }

  // The stage already seems timed, and a run that stalls shows nothing against that.
  outlasts_pause(inquiry, first_run.held) catch Stalled(_) { false }
}
