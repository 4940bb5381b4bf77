// Catches a stage keeping lines back, by running it again.
//
// One run can't show this. A write that follows some silent doses may be a reply to the last of
// them, or may have been held since the first. Only closing the input sooner tells which.
import ./closing { Closing, Closings }
import ./records
import ./rerun { Inquiry }
import ./stage { Starter }
import ./steps
import ./suspects { Suspect }
import ./trace { Trace }
import ./verdict { Evidence }

// What closing the stage brings out after so many records.
fn close_at<S: Starter>(inquiry: Inquiry<S>, fed: Size) -> Closing {
  inquiry.replay(0, fed).closing
}

fn examine<S: Starter>(inquiry: Inquiry<S>, suspect: Suspect) -> Evidence {
  first_run = inquiry.first_run.transcript
  dose = inquiry.settings.largest_dose
  write = suspect.write
  late = close_at(inquiry, suspect.late)
  if late.size == 0 { return :nothing }

  // Most summaries are ruled out by their first byte.
  if suspect.is_by_text and late.bytes.first() != first_run.output.get(write.offset) {
    return :nothing
  }

  // Where the text decides, any closing that differs will do. Otherwise these are a line past each
  // write, so that a note on discarded lines is in all three.
  var after = if suspect.is_by_text { close_at(inquiry, write.end) } else { copy late }
  if after == late { after = close_at(inquiry, write.end + 1) }
  needs_early = suspect.late > write.previous and not suspect.is_by_text
  early = if needs_early { close_at(inquiry, write.previous + 1) } else { after }
  if not suspect.is_shown_by(Closings { early, late, after }, first_run, dose) { return :nothing }

  // A timer's lines come out at the close too. Only a buffer's are still there after a pause.
  paused = inquiry.replay(0, suspect.late, pause_at: suspect.late).closing
  patient = Closings { early, late: paused, after }
  if suspect.is_shown_by(patient, first_run, dose) { :held } else { :released }
}

// Examines a few writes, until one is found to have been held. It fails if the stage stalls.
pub fn first_evidence<S: Starter>(inquiry: Inquiry<S>) -> Evidence {
  chosen = suspects.to_check(inquiry.first_run, inquiry.settings.largest_dose)
  start = Clock.monotonic()
  for suspect in chosen {
    if Clock.monotonic() - start >= inquiry.settings.time_limit { break }
    evidence = examine(inquiry, suspect)
    if evidence is not :nothing { return evidence }
  }

  :nothing
}

// Whether the first run's close brought out lines of the input, and not a summary. No further run
// can show that they were held if they're all alike, or differ each time, or if there was only one
// dose.
pub fn has_left_lines(trace: Trace, dose: Size) -> Bool {
  sums = steps.tally(trace.history)
  left = trace.transcript.output.slice(sums.before_close(), sums.before_close() + sums.held)
    else return false
  before = trace.transcript.output[..sums.before_close()]

  // A count may be named by a word of the log, but it's far shorter than a line.
  is_count = 2 * left.size * trace.records_out < before.size and not records.is_cut(before)
  last_gap = steps.gaps(trace.history).last() else panic("there's always a last gap")
  lately = trace.transcript.stretch(max(last_gap.from - 2 * dose, 0), last_gap.to)
  not is_count and closing.quotes(left, before, lately)
}
