// All that was learned about one stage, and the verdict that follows from it.
import ./holding { Finding }
import ./probe { Cutoff }
import ./release { Release }
import ./stage { Ending }
import ./steps { Step }
import ./timing { Restarts }
import ./transcript { Transcript }
import ./verdict { Evidence, Reason, Verdict }

// All of a run, with any heading, and however long. A stage may write without end, so its output is
// only kept as a digest.
pub data Whole { input: List<u8>, output_digest: [u8; 32] }

// Where a stage's output went.
pub type Route =
  | pipe
  // A last stage sent nothing down its pipe, and its other writes had one place to go. They're its
  // output, which was measured by its counters alone.
  | redirected
  // The same, but its other writes may not be output. So its steps have none.
  | unclear

pub data Trace {
  history: List<Step>,
  has_read: Bool = true,
  records_out: Size = 0,
  route: Route = :pipe,
  is_slow: Bool = false,  // It fell behind its input, and wrote with no more.
  longest_work: Duration = 0s,
  last_errors: List<u8> = [],
  cutoff: Cutoff? = none,
  ending: Ending = :exited(0),
  transcript: Transcript = Transcript {},
  whole: Whole? = none,            // if the settings asked for it
  finding: Finding = :not_caught,  // what running it again showed
}

pub fn Trace.verdict(self) -> Verdict {
  claim if result is :block_buffered { @finding is :caught(_) }
  claim if result is :timed_on_input(_) { @finding is :caught(_) | :timer_on_input(_, _) }
  claim if @finding is :caught(_) | :timer_on_input(_, _) | :lingered | :left_lines {
    result is not :prompt | :timed(_)
  }

  claim if @finding is :released { result is not :prompt }
  claim if @finding is :timer(found) and result is :timed(wait) { wait == found.wait }

  // It's what `judge` says, or else another reason for a stage that had no output or wasn't run.
  spec by_steps = verdict.judge(@history, @has_read, @finding.evidence())
  claim result == by_steps
    or (result is :unjudged(_) and (by_steps is :unjudged(:silent) or @ending is :skipped(_)))

  if @ending is :skipped(skip) { return :unjudged(:skipped(skip)) }
  judged = @verdict_given(@finding.evidence())
  if judged is :unjudged(:silent) { :unjudged(@reason_for_no_output()) } else { judged }
}

// How its steps would be judged, if running it again showed this.
pub fn Trace.verdict_given(self, evidence: Evidence) -> Verdict {
  verdict.judge(@history, @has_read, evidence)
}

// Its steps only show that there was none, and not what it wrote instead.
fn Trace.reason_for_no_output(self) -> Reason {
  if @route is :unclear { return :unclear_writes }
  if @last_errors.is_empty() { :silent } else { :only_errors }
}

pub fn Trace.release(self) -> Release? {
  if @finding is :caught(release) | :timer_on_input(_, release) { release } else { none }
}

// The most records of input that it takes to bring out a held line, if any records will do.
pub fn Trace.releases_within(self) -> Size? {
  if @release() is some(:within(records)) { records } else { none }
}

// The most records of input that it took to flush.
pub fn Trace.records_to_flush(self) -> Size { @releases_within() else steps.longest_gap(@history) }

// How many records of input before a flush a line has come, and still outlasted it.
pub fn Trace.carried_age(self) -> Size {
  if @release() is some(:by_flush(age)) { age } else { 0 }
}

pub fn Trace.restarts(self) -> Restarts {
  if @finding is :timer(found) { found.restarts } else { :nothing }
}

// Whether it wrote by the clock, even if the clock couldn't be measured.
pub fn Trace.has_timer(self) -> Bool {
  @verdict() is :timed(_) | :timed_on_input(_) | :unjudged(:late_once | :untimed | :lingered)
}

// Whether catching the stage would change its verdict.
pub fn Trace.is_worth_catching(self) -> Bool { @verdict_given(:held) != @verdict_given(:nothing) }
