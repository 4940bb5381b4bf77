// Finds a stage's timer, and measures it, by running the stage again.
//
// The first run pauses only a few times, and can't know whether a filter has anything to write
// then. Afterwards we know which input gives it something. That's fed all at once, so that it
// doesn't matter where in it the kept lines are.
import ./closing { Closing }
import ./holding { Suspect }
import ./origins
import ./probe { Settings }
import ./recorder
import ./records
import ./rerun { Glance, Rerun }
import ./stage { Stage }
import ./steps { Step }
import ./trace { Trace }
import ./transcript { Transcript }

const most_batches_checked = 3

// The figures in a summary may make it this many bytes longer than it is with no input.
pub const summary_growth = 16

// What makes a timer start again before it has gone off.
pub type Restarts = nothing | kept_lines | any_line

pub data Timer { wait: Duration, restarts: Restarts = :nothing }

pub type Timing =
  | unseen
  | lingered  // A few lines were still there after a pause, so no timer says how long they wait.
  | found(Timer)

fn longest_late(history: [Step]) -> Duration? {
  claim (result is not none) == history.any(step => step.is_late())
  claim every step in history {
    if step.output > 0 and step.cause is :pause(wait) {
      result is some(longest) and wait <= longest
    }
  }

  history
    .filter_map(step => {
      if step.output > 0 and step.cause is :pause(wait) { wait } else { none }
    })
    .max()
}

// How many records had been fed when output came during a pause. A run ends at the first write of
// its last pause, so if much was left, it's that pause which has to be seen through. What a slow
// stage left may only be a backlog.
fn late_position(history: [Step], is_slow: Bool) -> Size? {
  at = try if is_slow or steps.tally(history).kept_little() {
    history.find_where(step => step.is_late())
  } else {
    history.find_last_where(step => step.is_late())
  }

  Size(steps.records_fed(history[..at]))
}

fn was_written_before(closing: Closing, trace: Trace) -> Bool {
  earlier = trace.transcript.output.first_items(steps.tally(trace.history).before_close())
  not closing.bytes.is_empty() and earlier.contains(closing.bytes)
}

// A summary is no larger than at the end of the first run, and wasn't written before that.
fn is_more_than_summary(closing: Closing, trace: Trace) -> Bool {
  closing.size > steps.tally(trace.history).held or was_written_before(closing, trace)
}

// Closes the stage once it has had time to reply to the first so many records.
fn glance_after<S: Stage>(take stage: S, fed: Size, trace: Trace, settings: Settings) -> Glance {
  rerun.glance(stage, trace.transcript.stretch(0, fed), trace, settings, recorder.reply_time)
}

// Whether the stage has something in hand after the first so many records.
fn is_holding_after<S: Stage>(take stage: S, fed: Size, trace: Trace, settings: Settings) -> Bool {
  is_more_than_summary(glance_after(stage, fed, trace, settings).closing, trace)
}

// Whether a closing is more than a short summary, which may be half as long again as the first
// run's.
fn has_lines(closing: Closing, trace: Trace) -> Bool {
  first_run = steps.tally(trace.history)
  summary = if first_run.kept_little() { first_run.held } else { 0 }
  2 * closing.size > 3 * summary or was_written_before(closing, trace)
}

// The shortest start of the input that leaves the stage with lines to write, or else all of it.
//
// A timer lets those few go, and a buffer behind it doesn't. More lines may fill that buffer
// exactly, or leave so little in it that it passes for a summary.
pub fn least_held<S: Stage, E>(
  input: Transcript,
  records: Size,
  trace: Trace,
  settings: Settings,
  restart: fn() -> S fails E,
) -> List<u8> {
  start = Clock.monotonic()
  var too_few: Size = 0, enough = records
  while enough - too_few > 1 and Clock.monotonic() - start < settings.time_limit {
    middle = (too_few + enough) / 2
    closing = rerun.glance(restart(), input.stretch(0, middle), trace, settings).closing
    if has_lines(closing, trace) { enough = middle } else { too_few = middle }
  }

  input.stretch(0, enough)
}

// Feeds the stage twice, and finds how long it kept the second dose. The first may find it starting
// up, or its timer partway through.
fn time<S: Stage>(
  take stage: S,
  first: [u8],
  second: [u8],
  trace: Trace,
  settings: Settings,
) -> Timing {
  // A timer is only found if the stage wrote during both pauses, and its wait covers each write of
  // the second.
  claim if succeeds and result is :found(timer) {
    Rerun.pour.calls.size == 2
      and Rerun.listen.calls.size == 2
      and (every Rerun.listen<S>(_, _, _, _) returned history {
        history.any(step => step.is_late())
      })
      and last Rerun.listen<S> returned second_time
      and every step in second_time {
        if step.output > 0 and step.cause is :pause(wait) { wait <= timer.wait }
      }
  }

  // And only if the close then brought out nothing, or no more than a dose in both runs.
  claim if succeeds and result is :found(_) {
    first_run = steps.tally(trace.history)
    last Rerun.finish<S> returned closing
      and (closing.size == 0 or max(closing.size, first_run.held) <= first_run.largest_dose)
  }

  pause = settings.patience + recorder.reply_time
  var run = Rerun.new(trace, settings)
  run.pour(edit stage, first)
  if longest_late(run.listen(edit stage, pause, until_late: true)) is none {
    return if has_lines(run.finish(stage), trace) { :lingered } else { :unseen }
  }

  run.pour(edit stage, second)
  late = longest_late(run.listen(edit stage, pause))

  // What outlasts a pause isn't the timer's. A little may be a summary, if the first run agrees.
  held = run.finish(stage).size
  first_run = steps.tally(trace.history)
  is_little = first_run.kept_little() and held <= first_run.largest_dose
  if late is some(wait) and (held == 0 or is_little) { :found(Timer { wait }) } else { :unseen }
}

// Whether the stage keeps `input` for over twice its timer, so long as `more` keeps coming.
fn is_put_off<S: Stage>(
  edit run: Rerun,
  edit stage: S,
  input: [u8],
  more: [u8],
  wait: Duration,
) -> Bool {
  interval = wait * 2 / 5
  run.pour(edit stage, input)
  if longest_late(run.listen(edit stage, interval)) is not none { return false }
  for _ in 0..5 {
    run.pour(edit stage, more)
    if run.listen(edit stage, interval).any(step => step.output > 0) { return false }
  }

  longest_late(run.listen(edit stage, wait * 2, until_late: true)) is not none
}

// Tries a line that the stage keeps, and then one that it discards. If it isn't known which those
// are, any line is taken to do what the whole input does.
fn restarts<S: Stage>(
  edit run: Rerun,
  edit stage: S,
  input: [u8],
  wait: Duration,
  trace: Trace,
) -> Restarts {
  placed = origins.of(trace) else []
  last = placed.last() else {
    return if is_put_off(edit run, edit stage, input, input, wait) { :any_line } else { :nothing }
  }

  kept = trace.transcript.stretch(last - 1, last)
  if not is_put_off(edit run, edit stage, input, kept, wait) { return :nothing }

  // This is empty if the stage keeps every line.
  before = origins.first_unused(placed)
  discarded = trace.transcript.stretch(before, before + 1)
  if is_put_off(edit run, edit stage, input, discarded, wait) { :any_line } else { :kept_lines }
}

// Measures the timer that keeps some of the first so many records, if there is one.
fn measure<S: Stage, E>(
  fed: Size,
  trace: Trace,
  settings: Settings,
  restart: fn() -> S fails E,
) -> Timing {
  input = trace.transcript.stretch(0, fed)
  least = least_held(Transcript { input }, fed, trace, settings, () => restart())

  // A slow stage would add its time over the lines before the one that it keeps.
  line = records.last(least)
  var timing = if trace.is_slow { time(restart(), line, line, trace, settings) } else { :unseen }
  is_one_line = timing is not :unseen
  if not is_one_line { timing = time(restart(), least, input, trace, settings) }

  // A stage that keeps lines at random may have kept none of those few this time.
  if timing is :unseen and least != input {
    timing = time(restart(), input, input, trace, settings)
  }

  :found(Timer { wait, .. }) = timing else return timing
  if not settings.wants_delay { return timing }

  var stage = restart(), run = Rerun.new(trace, settings)
  held = if is_one_line { line } else { input[..] }
  timer = Timer { wait, restarts: restarts(edit run, edit stage, held, wait, trace) }
  _ = run.finish(stage)
  :found(timer)
}

// Measures a timer that went off in the first run. A stage whose writes look like replies may
// only have a heartbeat, or no clock at all. So it isn't waited for unless a glance shows more.
pub fn of_writes<S: Stage, E>(
  trace: Trace,
  suspects: [Suspect],
  settings: Settings,
  restart: fn() -> S fails E,
) -> Timing {
  late = late_position(trace.history, trace.is_slow)
  if late is some(records) {
    if trace.verdict() is not :prompt or is_holding_after(restart(), records, trace, settings) {
      return measure(records, trace, settings, () => restart())
    }
  }

  write = suspects.first() else return :unseen
  seen = glance_after(restart(), write.end, trace, settings)
  has_come_again = 2 * (seen.written - write.offset) >= write.size
  may_be_heartbeat = late is not none and not is_more_than_summary(seen.closing, trace)
  if has_come_again or may_be_heartbeat { return :unseen }
  measure(write.end, trace, settings, () => restart())
}

// Measures the timer of a stage that also writes when its batch is full. The timer may then never
// have gone off, or the input that was tried may have filled its batches exactly.
pub fn of_batches<S: Stage, E>(
  trace: Trace,
  suspects: [Suspect],
  settings: Settings,
  restart: fn() -> S fails E,
) -> Timing {
  for write in suspects.first_items(most_batches_checked) {
    if is_holding_after(restart(), write.late, trace, settings) {
      return measure(write.late, trace, settings, () => restart())
    }
  }

  :unseen
}

// Whether the little that the first run left at its close is more than a summary, and outlasts a
// pause. A heartbeat beside a buffer that never filled looks like a timer in every other way.
pub fn leaves_lines<S: Stage, E>(
  trace: Trace,
  settings: Settings,
  restart: fn() -> S fails E,
) -> Bool {
  first_run = steps.tally(trace.history)
  if first_run.held == 0 or not first_run.kept_little() { return false }

  bare = glance_after(restart(), 0, trace, settings).closing.size
  summary = if bare == 0 { 0 } else { bare + summary_growth }
  if first_run.held <= summary { return false }

  pause = settings.patience + recorder.reply_time
  rerun.glance(restart(), trace.transcript.input, trace, settings, pause).closing.size > summary
}
