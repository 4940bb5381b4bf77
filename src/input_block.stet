// Measures the block of a stage that does nothing until it has read one, as mawk does.
import ./rerun { Inquiry, Outcome }
import ./stage { Starter }
import ./steps
import ./timing
import ./trace { Trace }
import ./writes { Write }

const most_silences_checked = 3

// `run` replays the input from one record to another.
//
// A stage that buffers its input begins a block wherever its input begins. So start it ever longer
// before a write. Once that takes in the line that was written, the write moves to the end of the
// first block, and none can come sooner. Returns the block's size in bytes.
fn block_before<E>(write: Write, dose: Size, run: fn(Size, Size) -> Outcome fails E) -> Size? {
  var lead = 2 * dose, soonest = 3 * write.silence() / 4, bytes: Size? = none
  while lead < soonest {
    history = run(write.end - lead, write.end - lead + soonest).history
    if history.find_where(step => step.output > 0 and step.cause is :dose(_)) is some(at) {
      records = steps.records_fed(history[..at + 1])
      if (records - lead).abs() > dose {
        soonest = records
        bytes = steps.bytes_fed(history[..at + 1])
      }
    }

    lead *= 2
  }

  bytes
}

// The writes that follow the longest silences. Any buffer is empty in its first silence, and may be
// in one more by chance, so it takes two others.
fn long_silences(all: [Write]) -> List<Write>? {
  later = try all.slice(1, all.size)
  second_longest = try later.map(write => write.silence()).sorted().reversed().get(1)
  later.filter(write => 10 * write.silence() >= 9 * second_longest)
}

// The most records that a line waits for, if the stage's longest silences had nothing in them until
// their last block of input. An output buffer would have had lines in it all along.
pub fn measure<E>(
  trace: Trace,
  all: [Write],
  dose: Size,
  run: fn(Size, Size) -> Outcome fails E,
) -> Size? {
  // No block is given if what came out at the close may have waited for more than that.
  claim if succeeds and result is some(block) and steps.tally(trace.history).held > 0 {
    steps.gaps(trace.history).last() is some(gap) and gap.to - gap.from <= block
  }

  long = try long_silences(all)
  if run(0, long[0].previous + long[0].silence() / 4).closing.size > 0 { return none }

  block = steps.most_records_in(trace.history, try block_before(long[0], dose, run))
  for write in long.first_items(most_silences_checked) {
    before_block = write.end - block - dose
    if before_block <= write.previous or run(0, before_block).closing.size > 0 { return none }
  }

  last_gap = try steps.gaps(trace.history).last()
  if last_gap.records() > block and steps.tally(trace.history).held > 0 { none } else { block }
}

// Whether a stage that has an input block still holds its first line after a block of lines that it
// discards. A batch behind the block may have been empty in every silence that was checked.
pub fn keeps_lone_line<S: Starter>(inquiry: Inquiry<S>, all: [Write], block: Size) -> Bool {
  silence = long_silences(all)?.first() else panic("the block was measured on it")
  quiet_end = silence.end - block - inquiry.settings.largest_dose
  discarded = inquiry.first_run.transcript.stretch(silence.previous, quiet_end)
  var input = timing.least_held(inquiry, inquiry.first_run.transcript, all[0].end)
  for _ in 0..(2 * block).ceil_div(quiet_end - silence.previous) { input.extend(discarded) }

  inquiry.glance(input).closing.size > 0
}
