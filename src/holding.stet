// Finds out whether a stage was keeping lines back, by running it again.
//
// One run can't show this. A write that follows some silent doses may be a reply to the last of
// them, or may have been held since the first. Only closing the input sooner tells which.
import ./carry
import ./closing { Closing, Closings }
import ./origins
import ./probe { Settings }
import ./records
import ./rerun { Inquiry, Outcome, Stalled }
import ./stage { Starter }
import ./steps { Progress }
import ./suspects { Suspect }
import ./timing { Timer }
import ./trace { Trace }
import ./transcript { Transcript }
import ./verdict { Evidence }
import ./waking { Waking }
import ./writes { Write }

const most_silences_checked = 3

// The lines of fewer writes than this may all have come just in time for them.
const trusted_writes = 10

// What it takes to bring out a line that a stage is holding.
pub type Release =
  // The lines that it discards do too, so it takes this many records at most, however long the
  // stage goes without writing.
  | within(records: Size)
  // It takes a flush. A line that came this many records before one has had to wait for the next.
  | by_flush(carried_age: Size)

pub type Finding =
  | not_caught
  | caught(Release)  // It was holding output that it only wrote after more input.
  | released  // It was holding output, but let it go during a pause.
  | lingered  // It seemed to have a timer, but a few lines were still there after a pause.
  | left_lines  // It wasn't caught, but what came out at its close looks like lines of its input.
  | timer(Timer)
  | timer_on_input(at_most: Duration, Release)  // It's only checked when a line arrives.
  | failed                                      // It didn't take its input again.

pub fn Finding.evidence(self) -> Evidence {
  match self {
    :caught(_) => :held
    :released => :released
    :lingered => :lingered
    :left_lines => :left_lines
    :timer(found) => :timer(found.wait)
    :timer_on_input(at_most, _) => :timer_on_input(at_most)
    :not_caught | :failed => :nothing
  }
}

// `close_at` replays so many records and closes the input, after a pause if one is given a place.
fn examine<E>(
  suspect: Suspect,
  first_run: Transcript,
  dose: Size,
  close_at: fn(Size, Size?) -> Closing fails E,
) -> Evidence {
  late = close_at(suspect.late, none)
  if late.size == 0 { return :nothing }

  // Most summaries are ruled out by their first byte.
  if suspect.is_by_text and late.bytes.first() != first_run.output.get(suspect.write.offset) {
    return :nothing
  }

  // Where the text decides, any closing that differs will do. Otherwise these are a line past each
  // write, so that a note on discarded lines is in all three.
  var after = if suspect.is_by_text { close_at(suspect.write.end, none) } else { copy late }
  if after == late { after = close_at(suspect.write.end + 1, none) }
  needs_early = suspect.late > suspect.write.previous and not suspect.is_by_text
  early = if needs_early { close_at(suspect.write.previous + 1, none) } else { after }
  if not suspect.is_shown_by(Closings { early, late, after }, first_run, dose) { return :nothing }

  // A timer's lines come out at the close too. Only a buffer's are still there after a pause.
  patient = Closings { early, late: close_at(suspect.late, suspect.late), after }
  if suspect.is_shown_by(patient, first_run, dose) { :held } else { :released }
}

// `run` replays the input from one record to another.
//
// A stage that buffers its input begins a block wherever its input begins. So start it ever longer
// before a write. Once that takes in the line that was written, the write moves to the end of the
// first block, and none can come sooner. Returns the block's size in bytes.
fn block_before<E>(write: Write, dose: Size, run: fn(Size, Size) -> Outcome fails E) -> Size? {
  var lead = 2 * dose, soonest = 3 * write.silence() / 4, bytes: Size? = none
  while lead < soonest {
    history = run(write.end - lead, write.end - lead + soonest).history
    if history.find_where(step => step.output > 0 and step.cause is :dose(_)) is some(at) {
      records = steps.records_fed(history[..at + 1])
      if (records - lead).abs() > dose {
        soonest = records
        bytes = steps.bytes_fed(history[..at + 1])
      }
    }

    lead *= 2
  }

  bytes
}

// The writes that follow the longest silences. Any buffer is empty in its first silence, and may be
// in one more by chance, so it takes two others.
fn long_silences(all: [Write]) -> List<Write>? {
  later = try all.slice(1, all.size)
  second_longest = try later.map(write => write.silence()).sorted().reversed().get(1)
  later.filter(write => 10 * write.silence() >= 9 * second_longest)
}

// The most records that a line waits for, if the stage's longest silences had nothing in them until
// their last block of input. An output buffer would have had lines in it all along.
fn input_block<E>(
  trace: Trace,
  all: [Write],
  dose: Size,
  run: fn(Size, Size) -> Outcome fails E,
) -> Size? {
  // No block is given if what came out at the close may have waited for more than that.
  claim if succeeds and result is some(block) and steps.tally(trace.history).held > 0 {
    steps.gaps(trace.history).last() is some(gap) and gap.to - gap.from <= block
  }

  long = try long_silences(all)
  if run(0, long[0].previous + long[0].silence() / 4).closing.size > 0 { return none }

  block = steps.most_records_in(trace.history, try block_before(long[0], dose, run))
  for write in long.first_items(most_silences_checked) {
    before_block = write.end - block - dose
    if before_block <= write.previous or run(0, before_block).closing.size > 0 { return none }
  }

  last_gap = try steps.gaps(trace.history).last()
  if last_gap.records() > block and steps.tally(trace.history).held > 0 { none } else { block }
}

// Whether a stage that has an input block still holds its first line after a block of lines that it
// discards. A batch behind the block may have been empty in every silence that was checked.
fn keeps_lone_line<S: Starter>(inquiry: Inquiry<S>, all: [Write], block: Size) -> Bool {
  silence = long_silences(all)?.first() else panic("the block was measured on it")
  quiet_end = silence.end - block - inquiry.settings.largest_dose
  discarded = inquiry.first_run.transcript.stretch(silence.previous, quiet_end)
  var input = timing.least_held(inquiry, inquiry.first_run.transcript, all[0].end)
  for _ in 0..(2 * block).ceil_div(quiet_end - silence.previous) { input.extend(discarded) }

  inquiry.glance(input).closing.size > 0
}

fn first_evidence<E>(
  trace: Trace,
  chosen: [Suspect],
  settings: Settings,
  close_at: fn(Size, Size?) -> Closing fails E,
) -> Evidence {
  start = Clock.monotonic()
  for suspect in chosen {
    if Clock.monotonic() - start >= settings.time_limit { break }
    evidence = examine(suspect, trace.transcript, settings.largest_dose, close_at)
    if evidence is not :nothing { return evidence }
  }

  :nothing
}

// The most records that a line waited for, if every line came out within a few doses and none was
// left at the close. Such a filter only looks ahead, and its silences say nothing about its wait.
fn look_ahead(trace: Trace, dose: Size) -> Size? {
  if trace.history.count(step => step.records > 0) < trusted_writes { return none }

  placed = try origins.of(trace)
  var longest = 0
  for Progress { step, fed, written } in steps.progress(trace.history) {
    first = written - step.records
    for origin in placed[first..written] {
      if step.cause is not :close {
        longest = max(longest, fed - origin)
      } else if first == 0 or origin > placed[first - 1] {
        return none
      }
    }
  }

  if longest <= 3 * dose { Size(longest) } else { none }
}

// For a stage that was caught, the most records that it takes to bring out a line, if any will do.
fn release_bound<S: Starter>(inquiry: Inquiry<S>) -> Size? {
  trace = inquiry.first_run
  if verdict.judge(trace.history, trace.has_read, :held) is :timed_on_input(_) { return none }

  all = suspects.of(trace, inquiry.settings.largest_dose).map(suspect => suspect.write)
  measured = input_block(trace, all, inquiry.settings.largest_dose, (from, to) => {
    inquiry.replay(from, to)
  })

  block = measured else return look_ahead(trace, inquiry.settings.largest_dose)
  if keeps_lone_line(inquiry, all, block) { none } else { block }
}

fn by_flush<S: Starter>(inquiry: Inquiry<S>) -> Release {
  if not inquiry.settings.wants_delay { return :by_flush(0) }
  :by_flush(carry.age(inquiry) catch Stalled(_) { 0 })
}

fn release<S: Starter>(inquiry: Inquiry<S>) -> Release {
  bound = release_bound(inquiry) catch Stalled(_) { none }
  if bound is some(records) { :within(records) } else { by_flush(inquiry) }
}

// What's found if the stage has a timer that's only checked when a line arrives.
fn woken<S: Starter>(inquiry: Inquiry<S>, found: Waking) -> Finding? {
  claim if succeeds { result is none | some(:lingered | :timer_on_input(_, _)) }
  claim if succeeds { (result is none) == (found is :unseen) }

  match found {
    :unseen => none
    :partial => Finding.lingered
    :by_some_lines => Finding.timer_on_input(inquiry.settings.patience, by_flush(inquiry))
    :by_any_line => Finding.timer_on_input(inquiry.settings.patience, :within(1))
  }
}

// Whether the first run's close brought out lines of the input, and not a summary. No further run
// can show that they were held if they're all alike, or differ each time, or if there was only one
// dose.
fn has_left_lines(trace: Trace, dose: Size) -> Bool {
  sums = steps.tally(trace.history)
  left = trace.transcript.output.slice(sums.before_close(), sums.before_close() + sums.held)
    else return false
  before = trace.transcript.output[..sums.before_close()]

  // A count may be named by a word of the log, but it's far shorter than a line.
  is_count = 2 * left.size * trace.records_out < before.size and not records.is_cut(before)
  last_gap = steps.gaps(trace.history).last() else panic("there's always a last gap")
  lately = trace.transcript.stretch(max(last_gap.from - 2 * dose, 0), last_gap.to)
  not is_count and closing.quotes(left, before, lately)
}

// A stage is only run again if that could change its verdict or its timer.
pub fn check<S: Starter>(inquiry: Inquiry<S>) -> Finding {
  // A stage is only caught if closing it after a pause brought something out.
  claim if succeeds and result is :caught(_) {
    any Inquiry<S>.replay(_, _, to, pause_at) returned outcome {
      pause_at == to and outcome.closing != Closing {}
    }
  }

  // One that always ends with the same summary, or with none, is never caught.
  claim every summary: Closing {
    if succeeds and result is :caught(_) {
      any Inquiry<S>.replay returned outcome { outcome.closing != summary }
    }
  }

  // A write that's found to have been held is never overlooked.
  claim if succeeds and result is :caught(_) { examine returned :held }
  claim if succeeds and examine returned :held {
    result is :caught(_) | :timer_on_input(_, _) | :lingered
  }

  // A stage isn't left as a buffer without a search for a clock, or once that has found one.
  claim if succeeds and result is :caught(_) {
    waking.of_buffer called
      and waking.of_buffer never returned :partial | :by_some_lines | :by_any_line
  }

  // A stage that has read its input isn't left prompt without a search for such a write.
  claim if succeeds and result is :not_caught {
    first_evidence returned :nothing
      or verdict.judge(inquiry.first_run.history, inquiry.first_run.has_read, :nothing)
        is not :prompt
  }

  // A timer is one that was measured, on a stage that had nothing more to leave at its close.
  claim if succeeds and result is :timer(found) {
    (any timing.time<S> returned :found(timed) { timed.wait == found.wait })
      and timing.leaves_lines never returned true
  }

  if not inquiry.first_run.has_read { return :not_caught }

  var has_stalled = false
  var timer = timing.of_writes(inquiry) catch Stalled(_) {
    has_stalled = true
    :unseen
  }

  // A stage with a timer may have a buffer too, but only if something was left at the close.
  is_explained = timer is :found(_) and steps.tally(inquiry.first_run.history).held == 0
  var evidence = Evidence.nothing
  if inquiry.first_run.is_worth_catching() and not is_explained {
    chosen = suspects.to_check(inquiry.first_run, inquiry.settings.largest_dose)
    evidence = first_evidence(inquiry.first_run, chosen, inquiry.settings, (to, pause_at) => {
      inquiry.replay(0, to, pause_at).closing
    }) catch Stalled(_) {
      return :failed
    }
  }

  if evidence is :held {
    clock = waking.of_buffer(inquiry) catch Stalled(_) { :unseen }

    return woken(inquiry, clock) else :caught(release(inquiry))
  }

  so_far = verdict.judge(inquiry.first_run.history, inquiry.first_run.has_read, evidence)
  if timer is :unseen and so_far is :unjudged(_) | :timed(_) {
    timer = timing.of_batches(inquiry) catch Stalled(_) { :unseen }
  }

  if timer is :found(_) or so_far is :timed(_) {
    has_more = timing.leaves_lines(inquiry) catch Stalled(_) { false }
    if has_more { return :lingered }
  }

  if timer is :found(found) { return :timer(found) }

  // A clock makes each run flush in different places, so a stage that has one may not be caught.
  has_left = so_far is :prompt and has_left_lines(inquiry.first_run, inquiry.settings.largest_dose)
  may_hold = so_far is :holding_everything | :unjudged(:bursts | :untimed | :mixed)
  wrote_after_pause =
    inquiry.first_run.history.any(step => step.after_pause is not none and step.output > 0)
  if may_hold or has_left or wrote_after_pause or timer is :lingered {
    clock = waking.of_lone_line(inquiry) catch Stalled(_) {
      has_stalled = true
      :unseen
    }

    if woken(inquiry, clock) is some(finding) { return finding }
  }

  if timer is :lingered and so_far is :prompt | :timed(_) { return :lingered }
  if evidence is :released { return :released }
  if has_left { return :left_lines }
  if has_stalled and so_far is :prompt { :failed } else { :not_caught }
}
