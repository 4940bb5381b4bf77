// Runs a stage again on the start of its input, to see what it was holding at that point.
//
// One run can't show this. A write that follows some silent doses may be a reply to the last of
// them, or may have been held since the first. Only closing the input sooner tells which.
import tasks
import ./bench { Stage, Trace }
import ./closing { Closing, Closings }
import ./inbox { Inbox }
import ./probe { Settings }
import ./recorder { Recorder }
import ./steps

const most_writes_checked = 5

// The start of what went into a stage, and of what came out from its first dose on.
pub data Transcript { input: List<u8> = [], output: List<u8> = [] }

pub type Finding =
  | not_caught
  | caught  // It was holding output that it only wrote after more input.
  | failed  // It didn't take its input again.

type Stalled {}

// A stage's second run, which is only about what comes out at the close.
type Rerun {
  recorder: Recorder,
  settings: Settings,
  deadline: MonotonicTime,
  output: List<u8> = [],
}

// Waits until the stage has read its input and then been still for `quiet`, or has ended. Returns
// whether it's still running.
fn Rerun.settle<S: Stage>(edit self, edit stage: S, quiet: Duration) -> Bool {
  loop {
    sighting = stage.look()
    now = Clock.monotonic()
    @recorder.observe(sighting, now)
    bench.keep_start(edit @output, sighting.output)
    if not @recorder.is_step_open {
      still = now - @recorder.changed_at
      if sighting.has_ended { return false }
      if not sighting.has_unread_input and still >= quiet { return true }
      if still >= max(quiet, @settings.patience) { fail Stalled {} }
    }

    if now >= @deadline { fail Stalled {} }
    _ = tasks.sleep(if @recorder.is_step_open { 20us } else { 1ms })
  }
}

// Feeds the first run's doses, up to `records` in all, since some stages treat one large read
// differently. Returns whether the stage is still running.
fn Rerun.feed<S: Stage>(edit self, edit stage: S, first_run: Trace, records: Size) -> Bool {
  var input = Inbox.new(), left = records
  input.add(first_run.transcript.input)
  for at, step in first_run.history {
    earlier = step.dose() else continue
    (dose, bytes) = input.take_dose(min(earlier.records, left))
    if dose.records == 0 { break }
    if not @settle(edit stage, 0s) { return false }

    // A pause is only repeated if it seemed to bring on a write.
    if step.after_pause is some(pause) and steps.is_overdue(first_run.history, at) {
      @deadline += pause
      _ = tasks.sleep(pause)
    }

    @recorder.note_dose(dose, Clock.monotonic())
    stage.feed(bytes)
    left -= dose.records
  }

  @settle(edit stage, recorder.reply_time)
}

fn Rerun.close<S: Stage>(edit self, edit stage: S) -> Closing {
  @output.clear()
  @recorder.note_close(Clock.monotonic())
  stage.close_input()
  _ = @settle(edit stage, @settings.patience)
  Closing { size: steps.tally(@recorder.history).held, bytes: @output }
}

// Feeds a new stage the first `records` of its input, and closes it.
fn closing_at<S: Stage>(take stage: S, records: Size, trace: Trace, settings: Settings) -> Closing {
  now = Clock.monotonic()
  recorder = Recorder.new(settings.patience, trace.is_redirected, now)

  // The first run had the time limit for its doses, and again for the close.
  var rerun = Rerun { recorder, settings, deadline: now + settings.time_limit * 2 }
  is_running = rerun.feed(edit stage, trace, records)
  if not is_running and trace.cutoff is not some(:ended_early) { fail Stalled {} }

  found = if is_running { rerun.close(edit stage) } else { Closing {} }
  _ = stage.stop()
  found
}

// A write that may have been held. The first three count records of input.
data Suspect {
  previous: Size,  // The write before it came here.
  late: Size,      // If it was held too long, some of it was there by now.
  end: Size,       // It came here.
  offset: Size,    // in the stage's output
  size: Size,
}

// A stage that looks a line or two ahead is still prompt. So one whose writes look like replies is
// only suspected of what it may have held for more than a whole dose, unless its last write stopped
// inside a line.
fn suspects(trace: Trace, largest_dose: Size) -> List<Suspect> {
  margin = if steps.tally(trace.history).is_mostly_answered() { largest_dose } else { 0 }
  var found = List<Suspect>(), previous: Size = 0, fed: Size = 0, offset: Size = 0, bytes_fed = 0
  var is_line_cut = false
  for step in trace.history {
    if step.dose() is some(dose) {
      bytes_fed += dose.bytes
      if bytes_fed > trace.transcript.input.size { break }
      late = if is_line_cut { fed } else { fed - margin }
      if step.output > 0 and (late > previous or is_line_cut) {
        found.push(Suspect { previous, late, end: fed + dose.records, offset, size: step.output })
      }

      fed += dose.records
    }

    if step.output > 0 {
      previous = fed
      is_line_cut = step.cuts_a_record
    }

    offset += step.output
  }

  found
}

// If the write built up evenly, its share by the late closing is known. Two thirds of that will do.
// Less may be a note on the lines that were discarded, such as a count of them. Far more than the
// whole write is something else that the stage collects.
fn Suspect.is_explained_by(self, held: Int) -> Bool {
  0 < held <= 2 * @size and 3 * held * (@end - @previous) > 2 * @size * (@late - @previous)
}

fn was_held<E>(suspect: Suspect, output: [u8], close_at: fn(Size) -> Closing fails E) -> Bool {
  late = close_at(suspect.late)
  if late.size == 0 { return false }

  // These are a line past each write, so that a note on discarded lines is in all three.
  after = close_at(suspect.end + 1)
  early = if suspect.late > suspect.previous { close_at(suspect.previous + 1) } else { after }
  write = output.slice(suspect.offset, suspect.offset + suspect.size) else []
  suspect.is_explained_by(Closings { early, late, after }.held(write))
}

// Checks a few writes, mostly early ones, which take least input to reach. `restart` starts the
// stage afresh.
pub fn check<S: Stage, E>(trace: Trace, settings: Settings, restart: fn() -> S fails E) -> Finding {
  start = Clock.monotonic()
  all = suspects(trace, settings.largest_dose)
  count = min(all.size, most_writes_checked)
  for n in 0..count {
    if Clock.monotonic() - start >= settings.time_limit { break }
    is_caught = was_held(
      all[min((1 << n) - 1, all.size - count + n)],
      trace.transcript.output,
      records => { closing_at(restart(), records, trace, settings) },
    ) catch Stalled(_) {
      return :failed
    }

    if is_caught { return :caught }
  }

  :not_caught
}
