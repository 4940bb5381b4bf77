// Runs a stage again on a stretch of its input, to see what closing it there brings out.
import tasks
import ./closing { Closing }
import ./inbox { Inbox }
import ./probe { Settings }
import ./recorder { Recorder }
import ./records
import ./stage { Stage, Starter }
import ./steps { Dose, Step }
import ./trace { Trace }
import ./transcript

// The stage didn't take its input again.
pub data Stalled {}

// All that it takes to run a stage again: what it did the first time, and a way to start it.
pub data Inquiry<S> { first_run: read Trace, settings: Settings, starter: read S }

// One further run of a stage.
pub type Rerun<S: Stage> {
  stage: S,
  recorder: Recorder,
  settings: Settings,
  deadline: MonotonicTime,
  pause_at: Size?,
  is_slow: Bool,
  time_to_end: Duration,  // how long it may be still after its close
  output: List<u8> = [],
  dose_at: Size = 0,  // the step of the last dose that was poured
}

pub fn Inquiry.start<S: Starter>(self, pause_at: Size? = none) -> Rerun<S.Running> {
  stage = @starter.start()
  now = Clock.monotonic()
  recorder = Recorder.new(@settings.patience, @first_run.route is :redirected, now)

  // A slow stage may sleep through its backlog without a write. If it ended before, it will again.
  will_end = @first_run.is_slow and @first_run.ending is not :stopped_by_us
  time_to_end = if will_end { @settings.time_limit } else { @settings.patience }

  // The first run had the time limit for its doses, and again for the close.
  Rerun {
    stage,
    recorder,
    settings: @settings,
    deadline: now + @settings.time_limit * 2,
    pause_at,
    is_slow: @first_run.is_slow,
    time_to_end,
  }
}

// Waits until the stage has read its input and then been still for `quiet`, or has ended. Returns
// whether it's still running.
fn Rerun.settle(edit self, quiet: Duration) -> Bool {
  loop {
    sighting = @stage.look()
    now = Clock.monotonic()
    @recorder.observe(sighting, now)
    transcript.keep_start(edit @output, sighting.output, @settings)
    if not @recorder.is_step_open {
      still = now - @recorder.changed_at
      if sighting.has_ended { return false }
      if not sighting.has_unread_input and still >= quiet { return true }
      if still >= max(quiet, @settings.patience) { fail Stalled {} }
    }

    if now >= @deadline { fail Stalled {} }
    _ = tasks.sleep(if @recorder.is_step_open { 20us } else { 1ms })
  }
}

// A slow stage may still be writing when a pause is over. So its pause runs from its last write.
fn Rerun.end_pause(edit self) -> Bool {
  @settle(if @is_slow { @settings.patience } else { 0s })
}

fn Rerun.pause(edit self, length: Duration) {
  @deadline += length
  _ = tasks.sleep(length)
}

fn Rerun.pause_if_due(edit self, fed: Int) {
  if @pause_at is some(record) and fed >= record {
    @pause(@settings.patience)
    @pause_at = none
  }
}

// Feeds the first run's doses, from one record to another, since some stages treat one large read
// differently. Returns whether the stage is still running.
fn Rerun.feed(edit self, first_run: Trace, from: Size, to: Size) -> Bool {
  var input = Inbox.new(), left: Size = to - from
  input.add(first_run.transcript.input)
  _ = input.take_dose(from)
  for at, step in first_run.history {
    invariant @settings == old @settings and (old @pause_at != to or @pause_at == to)

    earlier = step.dose() else continue
    (dose, bytes) = input.take_dose(min(earlier.records, left))
    if dose.records == 0 { break }
    if not @settle(0s) { return false }

    // A pause is only repeated if it seemed to bring on a write.
    if step.after_pause is some(pause) and steps.is_overdue(first_run.history, at) { @pause(pause) }
    @pause_if_due(to - left)
    @recorder.note_dose(dose, Clock.monotonic())
    @stage.feed(bytes)
    left -= dose.records
  }

  if not @settle(recorder.reply_time) { return false }
  is_pausing = @pause_at is not none
  @pause_if_due(to)
  if is_pausing { @end_pause() } else { @settle(0s) }
}

// Feeds some records as one dose.
pub fn Rerun.pour(edit self, input: [u8]) {
  if not @settle(0s) { fail Stalled {} }
  @dose_at = @recorder.history.size
  dose = Dose { records: records.count(input), bytes: input.size }
  @recorder.note_dose(dose, Clock.monotonic())
  @stage.feed(input)
}

// Watches the stage for a while after it has read what was poured, or until it writes with no new
// input. Returns its steps since that dose.
pub fn Rerun.listen(edit self, length: Duration, until_late: Bool = false) -> List<Step> {
  var is_running = @settle(0s)
  end = Clock.monotonic() + length
  @deadline += length
  while is_running and Clock.monotonic() < end {
    if until_late and @recorder.history[@dose_at..].any(step => step.is_late()) { break }
    _ = tasks.sleep(1ms)
    is_running = @settle(0s)
  }

  if length >= @settings.patience and not until_late { _ = @end_pause() }
  copy @recorder.history[@dose_at..]
}

// Closes the stage's input, and stops it.
pub fn Rerun.finish(edit self) -> Closing {
  @output.clear()
  @recorder.note_close(Clock.monotonic())
  @stage.close_input()
  _ = @settle(@time_to_end)
  _ = @stage.stop()
  Closing { size: steps.tally(@recorder.history).held, bytes: @output }
}

// What a stage wrote for some input: how many bytes before its close, and what came out at it.
pub data Glance { written: Int, closing: Closing }

pub fn Glance.total(self) -> Int { @written + @closing.size }

// Feeds a new stage some input as one dose, listens for a while, and closes it.
pub fn Inquiry.glance<S: Starter>(self, input: [u8], wait: Duration = 0s) -> Glance {
  var run = @start()
  run.pour(input)
  written = steps.tally(run.listen(wait)).before_close()
  Glance { written, closing: run.finish() }
}

pub data Outcome { history: List<Step>, closing: Closing }

// Feeds a new stage a stretch of its input, and closes it. It can pause once some record is fed.
pub fn Inquiry.replay<S: Starter>(self, from: Size, to: Size, pause_at: Size? = none) -> Outcome {
  // If it's to pause at the end, a whole pause comes between the last dose and the close. Only a
  // stage that ended early in its first run may end before that.
  claim before Rerun.finish(_) {
    if pause_at == to and @first_run.cutoff is not some(:ended_early) {
      last Rerun.pause(_, length) returned _
        and length == @settings.patience
        and after Recorder.note_dose(_, _, _) returned _ { Rerun.pause called }
    }
  }

  var run = @start(pause_at)
  is_running = run.feed(@first_run, from, to)
  if not is_running and @first_run.cutoff is not some(:ended_early) { fail Stalled {} }

  closing = run.finish()
  Outcome { history: run.recorder.history, closing }
}
