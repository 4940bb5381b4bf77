// Finds a timer that's only checked when a line arrives, by running the stage again.
//
// Such a stage is as silent in a pause as a buffer, and may have nothing in hand when the first run
// pauses. So it's left with lines to write, and then given a pause and one more line.
import ./filling
import ./origins
import ./recorder
import ./records
import ./rerun { Glance, Inquiry, Stalled }
import ./stage { Starter }
import ./steps { Step }
import ./timing
import ./trace { Trace }
import ./writes

const most_writes_compared = 5

// A write that's as large as this many doses has been building up since well before the last two.
const doses_in_large_write = 4

// Where to look for a discarded line, in percent of the way through a silence. They're uneven, so
// that they can't keep time with the lines that are kept.
const places_tried = [50, 24, 71, 37, 85, 62]

// This many lines are spread over a pause, to see if they put the timer off.
const most_lines_spread = 100

// What brings out the lines that a stage has held through a pause.
pub type Waking =
  | unseen
  | stalled        // The stage didn't take its input again.
  | partial        // The next line brought some out, but there may be a buffer behind the timer.
  | by_some_lines  // It takes a line that the stage keeps, or a gap between lines.
  | by_any_line

// What a stage did with some input, a whole pause, and then single lines until one got a reply.
data Nudged {
  before: List<Step>,  // up to the end of the pause
  lines: Size,         // how many of those lines it was given
  reply: Int,
  cuts_a_record: Bool,
  left: Size,
}

fn nudge<S: Starter>(inquiry: Inquiry<S>, input: [u8], lines: [List<u8>]) -> Nudged {
  var run = inquiry.start()
  run.pour(input)
  before = run.listen(inquiry.settings.patience)
  var after = List<Step>(), given: Size = 0
  while given < lines.size and after.all(step => step.output == 0) {
    run.pour(lines[given])
    after = run.listen(recorder.reply_time)
    given += 1
  }

  Nudged {
    before,
    lines: given,
    reply: steps.tally(after).before_close(),
    cuts_a_record: after.any(step => step.cuts_a_record),
    left: run.finish().size,
  }
}

// The line that follows so many records of the first run's input.
fn line_after(records: Size, trace: Trace) -> List<u8> {
  trace.transcript.stretch(records, records + 1)
}

// Whether it wrote a line for each that it was fed. Lines that go to a file can't be counted.
fn keeps_all(trace: Trace) -> Bool {
  if trace.route is :redirected {
    trace.history.sum(step => step.output) >= steps.bytes_fed(trace.history)
  } else {
    trace.records_out >= steps.records_fed(trace.history)
  }
}

// The shortest start of the input that leaves a stage with a line in hand.
data Lone {
  input: List<u8>,
  kept: List<u8>,  // the last line of that
  bytes: Int,      // what that line adds to its output
  summary: Int,    // Its close may bring out this much with no line in hand.
  output: Glance,
}

// This goes by all that the stage owes for its input, since no clock changes that. `placed` says
// where its lines came from, if that's known.
fn find_lone<S: Starter>(inquiry: Inquiry<S>, placed: [Size]) -> Lone? {
  trace = inquiry.first_run
  start = Clock.monotonic()

  // Many a script flushes at its very first line. Until the next one that it keeps, all that it
  // leaves at its close is a summary.
  is_first_flushed = inquiry.glance(line_after(0, trace)).written > 0
  flushed: Size = if is_first_flushed { 1 } else { 0 }
  quiet: Size = max((placed.get(flushed) else 0) - 1, flushed)
  bare = inquiry.glance(trace.transcript.stretch(0, quiet))
  summary = bare.closing.size + min(bare.closing.size, timing.summary_growth)

  all = records.count(trace.transcript.input)
  var too_few = quiet, owed_before = bare.total(), enough: (Size, Glance)? = none
  while too_few < all and Clock.monotonic() - start < inquiry.settings.time_limit {
    records = if enough is some((records, output)) {
      if records == too_few + 1 {
        input = trace.transcript.stretch(0, records)
        bytes = output.total() - owed_before
        return Lone { input, kept: line_after(too_few, trace), bytes, summary, output }
      }

      (too_few + records) / 2
    } else {
      min(2 * too_few - quiet + 1, all)
    }

    output = inquiry.glance(trace.transcript.stretch(0, records))
    if output.total() > bare.written + summary {
      enough = (records, output)
    } else {
      too_few = records
      owed_before = output.total()
    }
  }

  none
}

// A line that adds nothing to the output. One from the longest lull matters most to the wait.
fn find_discarded<S: Starter>(inquiry: Inquiry<S>, lone: Lone, placed: [Size]) -> List<u8>? {
  gap = steps.gaps(inquiry.first_run.history).max_by(each => each.records())
    else panic("there's a last gap")
  in_lull = places_tried.map(percent => Size(gap.from + gap.records() * percent / 100))
  for records in in_lull + [origins.first_unused(placed)] {
    line = line_after(records, inquiry.first_run)
    owed = inquiry.glance(concat([lone.input, line])).total()
    if not line.is_empty() and 2 * (owed - lone.output.total()) < lone.bytes { return line }
  }

  none
}

// Whether the stage keeps its lone line for a whole pause, so long as `more` keeps coming.
fn is_put_off<S: Starter>(inquiry: Inquiry<S>, lone: Lone, more: [u8]) -> Bool {
  // So many mustn't come that they fill its buffer.
  var times: Size = most_lines_spread
  while times > 1 {
    all = concat([lone.input, List.filled_by(times, _ => copy more).join("")])
    if inquiry.glance(all).written <= lone.output.written { break }
    times = 2 * times / 3
  }

  var run = inquiry.start(), has_written = false
  run.pour(lone.input)
  _ = run.listen(inquiry.settings.patience / times)
  for _ in 0..times {
    run.pour(more)
    has_written = run.listen(inquiry.settings.patience / times).any(step => step.output > 0)
    if has_written { break }
  }

  _ = run.finish()
  not has_written
}

// Tries the stage with just one line in hand. A timer lets that go, and a buffer behind it doesn't.
fn try_lone_line<S: Starter>(inquiry: Inquiry<S>) -> Waking {
  trace = inquiry.first_run
  is_line_for_line = trace.records_out == steps.records_fed(trace.history)
  placed: List<Size> = if is_line_for_line { [] } else { origins.of(trace) else [] }
  lone = find_lone(inquiry, placed) else return :unseen
  if lone.output.closing.size <= lone.summary { return :unseen }

  discarded = find_discarded(inquiry, lone, placed)
  lines: List<List<u8>> = if discarded is some(line) { [line, lone.kept] } else { [lone.kept] }
  nudged = nudge(inquiry, lone.input, lines)
  if nudged.reply == 0 or nudged.before.any(step => step.is_late()) { return :unseen }

  // A batch, or a filter that looks ahead, lets the line go with no pause too.
  same_input = lone.input + lines[..nudged.lines].join("")
  hurried = inquiry.glance(same_input, 2 * recorder.reply_time)
  if 2 * (hurried.closing.size - nudged.left) <= lone.bytes { return :unseen }

  // A kept line may stay in hand itself, if it's printed after the look at the clock.
  took_kept_line = nudged.lines == lines.size
  if nudged.cuts_a_record or (nudged.left > lone.summary and not took_kept_line) { return :partial }
  if took_kept_line and (discarded is not none or not keeps_all(trace)) { return :by_some_lines }
  if not inquiry.settings.wants_delay { return :by_any_line }

  // Those two lines may have made a pair for a batch behind the timer. Three would leave one over.
  if took_kept_line {
    left = nudge(inquiry, same_input, lines).left
    if 2 * (left - nudged.left) > lone.bytes { return :by_some_lines }
  }

  needs_gap = lines.any(line => is_put_off(inquiry, lone, line))
  if needs_gap { :by_some_lines } else { :by_any_line }
}

pub fn of_lone_line<S: Starter>(inquiry: Inquiry<S>) -> Waking {
  try_lone_line(inquiry) catch Stalled(_) { :stalled }
}

// Tries a stage that was caught. Most are plain buffers, which one run shows: a pause while one is
// nearly full changes nothing.
fn try_buffer<S: Starter>(inquiry: Inquiry<S>) -> Waking {
  trace = inquiry.first_run
  after_silence = writes.of(trace).filter(write => write.dose_start > write.previous)
  write = after_silence.first_items(most_writes_compared).max_by(each => each.size)
    else return try_lone_line(inquiry)

  // The line after the pause got no reply in the first run. It's from two doses back if that leaves
  // lines in hand, since a buffer fills a little sooner on some runs if its lines differ.
  is_large = write.size > doses_in_large_write * steps.tally(trace.history).largest_dose
  margin = if is_large { 2 * steps.most_records_in(trace.history, 0) } else { 0 }
  records: Size = max(write.dose_start - 1 - margin, write.previous)
  line = line_after(records, trace)
  nudged = nudge(inquiry, trace.transcript.stretch(0, records), [line])
  is_as_before = nudged.reply == 0 and steps.tally(nudged.before).before_close() <= write.offset
  if is_large and is_as_before and nudged.left > 0 { return :unseen }

  found = try_lone_line(inquiry)

  // Less than this may be a heartbeat.
  is_flush = nudged.reply >= max(min(write.size / 4, line.size), filling.least_flush(trace.history))
  if found is :unseen and is_flush { :partial } else { found }
}

pub fn of_buffer<S: Starter>(inquiry: Inquiry<S>) -> Waking {
  try_buffer(inquiry) catch Stalled(_) { :stalled }
}
