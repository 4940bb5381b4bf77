// Classifies a stage from its steps.
import ./stage { Skip }
import ./steps { Step }

// Why a stage is left unjudged.
pub type Reason =
  | skipped(Skip)
  | no_input
  | never_read      // It was offered input, and took none.
  | silent          // Nothing came out, even at the close.
  | only_errors     // It only wrote to standard error.
  | unclear_writes  // Nothing came through its pipe, and its other writes may not be output.
  | bursts          // Its output came in bursts, but it was never caught holding any.
  | late_once       // Output came during one pause, and not again.
  | untimed         // It let lines go during a pause, but no timer could be measured.
  | lingered        // It showed signs of a timer, but a few lines outlasted a pause.
  | mixed           // It replied at once to some input, and kept a good deal until the close.

pub type Verdict =
  | prompt
  | block_buffered
  | timed(Duration)
  | timed_on_input(at_most: Duration)  // Its timer is only checked when a line arrives.
  | holding_everything
  | unjudged(Reason)

// What running a stage again showed about the lines that it writes after more input.
pub type Evidence =
  | nothing
  | held  // It was keeping them back, and still was after a whole pause.
  | released  // It was keeping them back, but let them go during a pause.
  | lingered  // A few outlasted a pause, though it wasn't caught writing them later.
  | left_lines  // Its close brought out lines of its input, and not a summary.
  | timer(Duration)  // It wrote during two pauses, and took this long about it.
  | timer_on_input(Duration)  // It kept a line through a pause this long, and the next let it go.

// The longest wait that was repeated, or the longer of two. Shorter ones may have caught a timer
// partway through its period, and the longest may have begun with a line that was discarded.
fn timer_length(late: [Step]) -> Duration {
  require late.size >= 2

  waits = late.map(step => if step.cause is :pause(wait) { wait } else { panic("it's a pause") })
  waits.sorted()[max(waits.size - 2, 1)]
}

// The shortest pause that made a flush overdue, if that happened more than once. A full buffer may
// flush after a pause by chance, so only flushes that are well short of the largest count.
fn overdue_after(history: [Step]) -> Duration? {
  largest = try history.map(step => step.output).max()
  var pauses = List<Duration>()
  for at, step in history {
    if step.after_pause is some(pause) and 2 * step.output < largest {
      if steps.is_overdue(history, at) { pauses.push(pause) }
    }
  }

  if pauses.size >= 2 { pauses.min() } else { none }
}

// A heading may come out with the first dose, ahead of everything else.
fn replies_after_first_dose(history: [Step]) -> Bool {
  history.size > 1 and history[1..].any(step => step.output > 0 and step.cause is :dose(_))
}

spec fn is_plain_reply(step: Step) -> Bool {
  step.cause is :dose(dose) and step.output <= dose.bytes
}

// A filter that discards most lines is as silent as a buffer, and if the lines that it keeps are
// alike, its writes are as regular. So a stage is only said to hold output if some came with no new
// input to explain it.
pub fn judge(history: [Step], has_read: Bool, evidence: Evidence) -> Verdict {
  // A stage that has received no input remains unjudged.
  claim if not has_read or not history.any(step => step.cause is :dose(_)) {
    result is :unjudged(_)
  }

  // No stage is said to hold output on silence alone.
  claim if result is :block_buffered | :timed(_) | :timed_on_input(_) | :holding_everything {
    evidence is :held | :timer(_) | :timer_on_input(_)
      or any step in history { step.output > 0 and step.cause is not :dose(_) }
  }

  // One with no output at all is unjudged, whatever running it again seemed to show.
  claim if history.all(step => step.output == 0) { result is :unjudged(_) }

  // No write's size or shape makes a stage buffered, since a prompt one may print anything. Nor do
  // lines that came out with no more input.
  claim if result is :block_buffered { evidence is :held }
  claim if result is :timed_on_input(_) { evidence is :held | :timer_on_input(_) }

  // Nor does the size of a summary outweigh its replies.
  claim if result is :holding_everything {
    every at in 1..history.size { history[at].output == 0 or history[at].cause is not :dose(_) }
  }

  // A stage that was caught keeping lines back is never called prompt.
  claim if evidence is not :nothing { result is not :prompt }

  // Nor is it given a timer's wait, since those lines outlasted a pause.
  claim if evidence is :held | :lingered | :left_lines | :timer_on_input(_) {
    result is not :timed(_)
  }

  // A timer that was measured decides, however the first run's writes and pauses happened to fall.
  claim if evidence is :timer(wait) {
    result == :timed(wait) or result is :unjudged(:no_input | :never_read | :silent)
  }

  claim if evidence is :timer_on_input(wait) {
    result == :timed_on_input(wait) or result is :unjudged(:no_input | :never_read | :silent)
  }

  // A filter that passes some lines on at once is prompt, however many it discards.
  claim if has_read
      and evidence is :nothing
      and (any step in history { step.output > 0 })
      and (every step in history { step.output == 0 or is_plain_reply(step) }) {
    result is :prompt
  }

  // A stage that wrote nothing until a pause or the close is never called prompt.
  claim if result is :prompt {
    any step in history { step.output > 0 and step.cause is :dose(_) }
  }

  if not history.any(step => step.cause is :dose(_)) { return :unjudged(:no_input) }
  if not has_read { return :unjudged(:never_read) }

  sums = steps.tally(history)
  late = history.filter(step => step.is_late())
  if sums.before_close() + sums.held == 0 { return :unjudged(:silent) }

  if evidence is :timer(wait) { return :timed(wait) }
  if evidence is :timer_on_input(wait) { return :timed_on_input(wait) }

  looks_prompt = sums.is_mostly_answered() and sums.kept_little() and sums.held <= sums.answered
  if looks_prompt and evidence is :nothing { return :prompt }
  if evidence is :held {
    return if overdue_after(history) is some(pause) {
      :timed_on_input(pause)
    } else {
      :block_buffered
    }
  }

  if evidence is :lingered { return :unjudged(:lingered) }
  if evidence is :left_lines { return :unjudged(:mixed) }
  if late.size >= 2 and sums.kept_little() { return :timed(timer_length(late)) }
  if late.size == 1 and sums.held == 0 { return :unjudged(:late_once) }
  if evidence is :released { return :unjudged(:untimed) }
  if sums.burst > sums.answered { return :unjudged(:bursts) }
  is_all_held = sums.held > 10 * sums.before_close() and not replies_after_first_dose(history)
  if is_all_held { :holding_everything } else { :unjudged(:mixed) }
}
