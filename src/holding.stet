// Finds out how a stage holds its lines, by running it again.
//
// This decides which searches are made, and what their answers add up to. `catching` looks for a
// write that was held, `timing` for a timer, and `waking` for one that's only checked on input.
import ./catching
import ./closing { Closing }
import ./release { Release }
import ./rerun { Inquiry, Stalled }
import ./stage { Starter }
import ./steps
import ./timing { Timer, Timing }
import ./trace { Trace }
import ./verdict { Evidence, Verdict }
import ./waking { Waking }

pub type Finding =
  | not_caught
  | caught(Release)  // It was holding output that it only wrote after more input.
  | released  // It was holding output, but let it go during a pause.
  | lingered  // It seemed to have a timer, but a few lines were still there after a pause.
  | left_lines  // It wasn't caught, but what came out at its close looks like lines of its input.
  | timer(Timer)
  | timer_on_input(at_most: Duration, Release)  // It's only checked when a line arrives.
  | failed                                      // It didn't take its input again.

pub fn Finding.evidence(self) -> Evidence {
  match self {
    :caught(_) => :held
    :released => :released
    :lingered => :lingered
    :left_lines => :left_lines
    :timer(found) => :timer(found.wait)
    :timer_on_input(at_most, _) => :timer_on_input(at_most)
    :not_caught | :failed => :nothing
  }
}

// What's found if the stage has a timer that's only checked when a line arrives.
fn woken<S: Starter>(inquiry: Inquiry<S>, found: Waking) -> Finding? {
  claim if succeeds { result is none | some(:lingered | :timer_on_input(_, _)) }
  claim if succeeds { (result is none) == (found is :unseen | :stalled) }

  match found {
    :unseen | :stalled => none
    :partial => Finding.lingered
    :by_some_lines => Finding.timer_on_input(inquiry.settings.patience, release.by_flush(inquiry))
    :by_any_line => Finding.timer_on_input(inquiry.settings.patience, :within(1))
  }
}

// A stage that was caught has a buffer, unless it's found to look at a clock. It has been seen to
// hold lines, so a later run that stalls doesn't undo that.
fn of_caught<S: Starter>(inquiry: Inquiry<S>) -> Finding {
  woken(inquiry, waking.of_buffer(inquiry)) else :caught(release.of(inquiry))
}

// A clock makes each run flush in different places, so a stage that has one may not be caught.
// These are the signs that it's worth looking for anyway.
fn may_check_clock(trace: Trace, so_far: Verdict, timer: Timing) -> Bool {
  so_far is :holding_everything | :unjudged(:bursts | :untimed | :mixed)
    or timer is :lingered
    or trace.history.any(step => step.after_pause is not none and step.output > 0)
}

// What's left to find of a stage that wasn't caught, and has no timer that could be measured.
fn of_untimed<S: Starter>(inquiry: Inquiry<S>, timer: Timing, evidence: Evidence) -> Finding {
  trace = inquiry.first_run
  so_far = trace.verdict_given(evidence)
  has_left_lines =
    so_far is :prompt and catching.has_left_lines(trace, inquiry.settings.largest_dose)
  needs_search = has_left_lines or may_check_clock(trace, so_far, timer)
  clock = if needs_search { waking.of_lone_line(inquiry) } else { :unseen }
  if woken(inquiry, clock) is some(finding) { return finding }

  if timer is :lingered and so_far is :prompt | :timed(_) { return :lingered }
  if evidence is :released { return :released }
  if has_left_lines { return :left_lines }

  // A search for a timer that stalled found nothing. That only needs saying if it leaves the stage
  // prompt, since any other verdict already allows that it holds lines.
  has_stalled = timer is :stalled or clock is :stalled
  if has_stalled and so_far is :prompt { :failed } else { :not_caught }
}

// A stage that wasn't caught may have a timer. `first_try` is what its first run's writes led to.
fn of_uncaught<S: Starter>(inquiry: Inquiry<S>, first_try: Timing, evidence: Evidence) -> Finding {
  so_far = inquiry.first_run.verdict_given(evidence)
  may_batch = first_try is :unseen | :stalled and so_far is :unjudged(_) | :timed(_)
  timer = if may_batch { timing.of_batches(inquiry) } else { first_try }

  seems_timed = timer is :found(_) or so_far is :timed(_)
  if seems_timed and timing.leaves_lines(inquiry) { return :lingered }
  if timer is :found(found) { :timer(found) } else { of_untimed(inquiry, timer, evidence) }
}

// A stage is only run again if that could change its verdict or its timer.
pub fn check<S: Starter>(inquiry: Inquiry<S>) -> Finding {
  // A stage is only caught if closing it after a pause brought something out.
  claim if succeeds and result is :caught(_) {
    any Inquiry<S>.replay(_, _, to, pause_at) returned outcome {
      pause_at == to and outcome.closing != Closing {}
    }
  }

  // One that always ends with the same summary, or with none, is never caught.
  claim every summary: Closing {
    if succeeds and result is :caught(_) {
      any Inquiry<S>.replay returned outcome { outcome.closing != summary }
    }
  }

  // A write that's found to have been held is never overlooked.
  claim if succeeds and result is :caught(_) { catching.examine returned :held }
  claim if succeeds and catching.examine returned :held {
    result is :caught(_) | :timer_on_input(_, _) | :lingered
  }

  // A stage isn't left as a buffer without a search for a clock, or once that has found one.
  claim if succeeds and result is :caught(_) {
    waking.of_buffer called
      and waking.of_buffer never returned :partial | :by_some_lines | :by_any_line
  }

  // A stage that has read its input isn't left prompt without a search for such a write.
  claim if succeeds and result is :not_caught {
    catching.first_evidence returned :nothing
      or verdict.judge(inquiry.first_run.history, inquiry.first_run.has_read, :nothing)
        is not :prompt
  }

  // A timer is one that was measured, on a stage that had nothing more to leave at its close.
  claim if succeeds and result is :timer(found) {
    (any timing.time<S> returned :found(timed) { timed.wait == found.wait })
      and timing.leaves_lines never returned true
  }

  trace = inquiry.first_run
  if not trace.has_read { return :not_caught }

  // A stage with a timer may have a buffer too, but only if something was left at the close.
  timer = timing.of_writes(inquiry)
  is_explained = timer is :found(_) and steps.tally(trace.history).held == 0
  if is_explained or not trace.is_worth_catching() { return of_uncaught(inquiry, timer, :nothing) }

  // The verdict hangs on this search, so the report has to say if it couldn't be made.
  evidence = catching.first_evidence(inquiry) catch Stalled(_) { return :failed }
  if evidence is :held { of_caught(inquiry) } else { of_uncaught(inquiry, timer, evidence) }
}
