// Finds out whether a stage was keeping lines back, by running it again.
//
// One run can't show this. A write that follows some silent doses may be a reply to the last of
// them, or may have been held since the first. Only closing the input sooner tells which.
import ./closing { Closing, Closings }
import ./probe { Settings }
import ./records
import ./release { Release }
import ./rerun { Inquiry, Stalled }
import ./stage { Starter }
import ./steps
import ./suspects { Suspect }
import ./timing { Timer }
import ./trace { Trace }
import ./transcript { Transcript }
import ./verdict { Evidence }
import ./waking { Waking }

pub type Finding =
  | not_caught
  | caught(Release)  // It was holding output that it only wrote after more input.
  | released  // It was holding output, but let it go during a pause.
  | lingered  // It seemed to have a timer, but a few lines were still there after a pause.
  | left_lines  // It wasn't caught, but what came out at its close looks like lines of its input.
  | timer(Timer)
  | timer_on_input(at_most: Duration, Release)  // It's only checked when a line arrives.
  | failed                                      // It didn't take its input again.

pub fn Finding.evidence(self) -> Evidence {
  match self {
    :caught(_) => :held
    :released => :released
    :lingered => :lingered
    :left_lines => :left_lines
    :timer(found) => :timer(found.wait)
    :timer_on_input(at_most, _) => :timer_on_input(at_most)
    :not_caught | :failed => :nothing
  }
}

// `close_at` replays so many records and closes the input, after a pause if one is given a place.
fn examine<E>(
  suspect: Suspect,
  first_run: Transcript,
  dose: Size,
  close_at: fn(Size, Size?) -> Closing fails E,
) -> Evidence {
  late = close_at(suspect.late, none)
  if late.size == 0 { return :nothing }

  // Most summaries are ruled out by their first byte.
  if suspect.is_by_text and late.bytes.first() != first_run.output.get(suspect.write.offset) {
    return :nothing
  }

  // Where the text decides, any closing that differs will do. Otherwise these are a line past each
  // write, so that a note on discarded lines is in all three.
  var after = if suspect.is_by_text { close_at(suspect.write.end, none) } else { copy late }
  if after == late { after = close_at(suspect.write.end + 1, none) }
  needs_early = suspect.late > suspect.write.previous and not suspect.is_by_text
  early = if needs_early { close_at(suspect.write.previous + 1, none) } else { after }
  if not suspect.is_shown_by(Closings { early, late, after }, first_run, dose) { return :nothing }

  // A timer's lines come out at the close too. Only a buffer's are still there after a pause.
  patient = Closings { early, late: close_at(suspect.late, suspect.late), after }
  if suspect.is_shown_by(patient, first_run, dose) { :held } else { :released }
}

fn first_evidence<E>(
  trace: Trace,
  chosen: [Suspect],
  settings: Settings,
  close_at: fn(Size, Size?) -> Closing fails E,
) -> Evidence {
  start = Clock.monotonic()
  for suspect in chosen {
    if Clock.monotonic() - start >= settings.time_limit { break }
    evidence = examine(suspect, trace.transcript, settings.largest_dose, close_at)
    if evidence is not :nothing { return evidence }
  }

  :nothing
}

// What's found if the stage has a timer that's only checked when a line arrives.
fn woken<S: Starter>(inquiry: Inquiry<S>, found: Waking) -> Finding? {
  claim if succeeds { result is none | some(:lingered | :timer_on_input(_, _)) }
  claim if succeeds { (result is none) == (found is :unseen) }

  match found {
    :unseen => none
    :partial => Finding.lingered
    :by_some_lines => Finding.timer_on_input(inquiry.settings.patience, release.by_flush(inquiry))
    :by_any_line => Finding.timer_on_input(inquiry.settings.patience, :within(1))
  }
}

// Whether the first run's close brought out lines of the input, and not a summary. No further run
// can show that they were held if they're all alike, or differ each time, or if there was only one
// dose.
fn has_left_lines(trace: Trace, dose: Size) -> Bool {
  sums = steps.tally(trace.history)
  left = trace.transcript.output.slice(sums.before_close(), sums.before_close() + sums.held)
    else return false
  before = trace.transcript.output[..sums.before_close()]

  // A count may be named by a word of the log, but it's far shorter than a line.
  is_count = 2 * left.size * trace.records_out < before.size and not records.is_cut(before)
  last_gap = steps.gaps(trace.history).last() else panic("there's always a last gap")
  lately = trace.transcript.stretch(max(last_gap.from - 2 * dose, 0), last_gap.to)
  not is_count and closing.quotes(left, before, lately)
}

// A stage is only run again if that could change its verdict or its timer.
pub fn check<S: Starter>(inquiry: Inquiry<S>) -> Finding {
  // A stage is only caught if closing it after a pause brought something out.
  claim if succeeds and result is :caught(_) {
    any Inquiry<S>.replay(_, _, to, pause_at) returned outcome {
      pause_at == to and outcome.closing != Closing {}
    }
  }

  // One that always ends with the same summary, or with none, is never caught.
  claim every summary: Closing {
    if succeeds and result is :caught(_) {
      any Inquiry<S>.replay returned outcome { outcome.closing != summary }
    }
  }

  // A write that's found to have been held is never overlooked.
  claim if succeeds and result is :caught(_) { examine returned :held }
  claim if succeeds and examine returned :held {
    result is :caught(_) | :timer_on_input(_, _) | :lingered
  }

  // A stage isn't left as a buffer without a search for a clock, or once that has found one.
  claim if succeeds and result is :caught(_) {
    waking.of_buffer called
      and waking.of_buffer never returned :partial | :by_some_lines | :by_any_line
  }

  // A stage that has read its input isn't left prompt without a search for such a write.
  claim if succeeds and result is :not_caught {
    first_evidence returned :nothing
      or verdict.judge(inquiry.first_run.history, inquiry.first_run.has_read, :nothing)
        is not :prompt
  }

  // A timer is one that was measured, on a stage that had nothing more to leave at its close.
  claim if succeeds and result is :timer(found) {
    (any timing.time<S> returned :found(timed) { timed.wait == found.wait })
      and timing.leaves_lines never returned true
  }

  if not inquiry.first_run.has_read { return :not_caught }

  var has_stalled = false
  var timer = timing.of_writes(inquiry) catch Stalled(_) {
    has_stalled = true
    :unseen
  }

  // A stage with a timer may have a buffer too, but only if something was left at the close.
  is_explained = timer is :found(_) and steps.tally(inquiry.first_run.history).held == 0
  var evidence = Evidence.nothing
  if inquiry.first_run.is_worth_catching() and not is_explained {
    chosen = suspects.to_check(inquiry.first_run, inquiry.settings.largest_dose)
    evidence = first_evidence(inquiry.first_run, chosen, inquiry.settings, (to, pause_at) => {
      inquiry.replay(0, to, pause_at).closing
    }) catch Stalled(_) {
      return :failed
    }
  }

  if evidence is :held {
    clock = waking.of_buffer(inquiry) catch Stalled(_) { :unseen }

    return woken(inquiry, clock) else :caught(release.of(inquiry))
  }

  so_far = inquiry.first_run.verdict_given(evidence)
  if timer is :unseen and so_far is :unjudged(_) | :timed(_) {
    timer = timing.of_batches(inquiry) catch Stalled(_) { :unseen }
  }

  if timer is :found(_) or so_far is :timed(_) {
    has_more = timing.leaves_lines(inquiry) catch Stalled(_) { false }
    if has_more { return :lingered }
  }

  if timer is :found(found) { return :timer(found) }

  // A clock makes each run flush in different places, so a stage that has one may not be caught.
  has_left = so_far is :prompt and has_left_lines(inquiry.first_run, inquiry.settings.largest_dose)
  may_hold = so_far is :holding_everything | :unjudged(:bursts | :untimed | :mixed)
  wrote_after_pause =
    inquiry.first_run.history.any(step => step.after_pause is not none and step.output > 0)
  if may_hold or has_left or wrote_after_pause or timer is :lingered {
    clock = waking.of_lone_line(inquiry) catch Stalled(_) {
      has_stalled = true
      :unseen
    }

    if woken(inquiry, clock) is some(finding) { return finding }
  }

  if timer is :lingered and so_far is :prompt | :timed(_) { return :lingered }
  if evidence is :released { return :released }
  if has_left { return :left_lines }
  if has_stalled and so_far is :prompt { :failed } else { :not_caught }
}
