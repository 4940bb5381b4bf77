// Runs a stage again on the start of its input, to see what it was holding at that point.
//
// One run can't show this. A write that follows some silent doses may be a reply to the last of
// them, or may have been held since the first. Only closing the input sooner tells which.
import tasks
import ./bench { Stage, Trace }
import ./closing { Closing, Closings }
import ./inbox { Inbox }
import ./probe { Settings }
import ./recorder { Recorder }
import ./steps { Dose }

const most_writes_checked = 5

// The start of what went into a stage, and of what came out from its first dose on.
pub data Transcript { input: List<u8> = [], output: List<u8> = [] }

pub type Finding =
  | not_caught
  | caught  // It was holding output that it only wrote after more input.
  | failed  // It didn't take its input again.

type Stalled {}

// A stage's second run, which is only about what comes out at the close.
type Rerun { recorder: Recorder, settings: Settings, output: List<u8> = [] }

// Waits until the stage has read its input and then been still for `quiet`, or has ended. Returns
// whether it's still running.
fn Rerun.settle<S: Stage>(edit self, edit stage: S, quiet: Duration) -> Bool {
  start = Clock.monotonic()
  loop {
    sighting = stage.look()
    now = Clock.monotonic()
    @recorder.observe(sighting, now)
    bench.keep_start(edit @output, sighting.output)
    if not @recorder.is_step_open {
      still = now - @recorder.changed_at
      if sighting.has_ended { return false }
      if not sighting.has_unread_input and still >= quiet { return true }
      if still >= max(quiet, @settings.patience) { fail Stalled {} }
    }

    if now - start >= @settings.time_limit { fail Stalled {} }
    _ = tasks.sleep(if @recorder.is_step_open { 20us } else { 1ms })
  }
}

fn Rerun.close_after<S: Stage>(edit self, edit stage: S, dose: Dose, input: [u8]) -> Closing? {
  if not @settle(edit stage, 0s) { return none }
  @recorder.note_dose(dose, Clock.monotonic())
  stage.feed(input)
  if not @settle(edit stage, recorder.reply_time) { return none }

  @output.clear()
  @recorder.note_close(Clock.monotonic())
  stage.close_input()
  _ = @settle(edit stage, @settings.patience)
  Closing { size: steps.tally(@recorder.history).held, bytes: @output }
}

// Feeds a new stage the first `records` of its input, and closes it.
fn closing_at<S: Stage>(take stage: S, records: Size, trace: Trace, settings: Settings) -> Closing {
  var input = Inbox.new(), running = stage
  input.add(trace.transcript.input)
  (dose, bytes) = input.take_dose(records)
  recorder = Recorder.new(settings.patience, trace.is_redirected, Clock.monotonic())
  var rerun = Rerun { recorder, settings }
  found = rerun.close_after(edit running, dose, bytes)
  _ = running.stop()
  found else if trace.cutoff is some(:ended_early) { Closing {} } else { fail Stalled {} }
}

// A write that may have been held. The first three count records of input.
data Suspect {
  previous: Size,  // The write before it came here.
  late: Size,      // If it was held too long, some of it was there by now.
  end: Size,       // It came here.
  offset: Size,    // in the stage's output
  size: Size,
}

// A stage that looks a line or two ahead is still prompt. So one whose writes look like replies is
// only suspected of what it may have held for more than a whole dose.
fn suspects(trace: Trace, largest_dose: Size) -> List<Suspect> {
  margin = if steps.tally(trace.history).is_mostly_answered() { largest_dose } else { 0 }
  var found = List<Suspect>(), previous: Size = 0, fed: Size = 0, offset: Size = 0, bytes_fed = 0
  for step in trace.history {
    if step.dose() is some(dose) {
      bytes_fed += dose.bytes
      if bytes_fed > trace.transcript.input.size { break }
      if step.output > 0 and fed - margin > previous {
        end = fed + dose.records
        found.push(Suspect { previous, late: fed - margin, end, offset, size: step.output })
      }

      fed += dose.records
    }

    if step.output > 0 { previous = fed }
    offset += step.output
  }

  found
}

// If the write built up evenly, its share by the late closing is known. Two thirds of that will do.
// Less may be a note on the lines that were discarded, such as a count of them.
fn Suspect.is_explained_by(self, held: Int) -> Bool {
  held > 0 and 3 * held * (@end - @previous) > 2 * @size * (@late - @previous)
}

fn was_held<E>(suspect: Suspect, output: [u8], close_at: fn(Size) -> Closing fails E) -> Bool {
  late = close_at(suspect.late)
  if late.size == 0 { return false }

  // These are a line past each write, so that a note on discarded lines is in all three.
  early = close_at(min(suspect.previous + 1, suspect.late))
  after = close_at(suspect.end + 1)
  write = output.slice(suspect.offset, suspect.offset + suspect.size) else []
  suspect.is_explained_by(Closings { early, late, after }.held(write))
}

// Checks a few writes, from all through the first run. `restart` starts the stage afresh.
pub fn check<S: Stage, E>(trace: Trace, settings: Settings, restart: fn() -> S fails E) -> Finding {
  start = Clock.monotonic()
  all = suspects(trace, settings.largest_dose)
  count = min(all.size, most_writes_checked)
  for n in 0..count {
    if Clock.monotonic() - start >= settings.time_limit { break }
    is_caught = was_held(all[n * all.size / count], trace.transcript.output, records => {
      closing_at(restart(), records, trace, settings)
    }) catch Stalled(_) {
      return :failed
    }

    if is_caught { return :caught }
  }

  :not_caught
}
