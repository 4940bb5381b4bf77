// Works out what it takes to bring out a line that a stage is known to hold.
import ./carry
import ./input_block
import ./origins
import ./rerun { Inquiry, Stalled }
import ./stage { Starter }
import ./steps { Progress }
import ./suspects
import ./trace { Trace }

// The lines of fewer writes than this may all have come just in time for them.
const trusted_writes = 10

pub type Release =
  // Any line brings a held one nearer, even one that it discards. So it takes this many records at
  // most, however long the stage goes without writing.
  | within(records: Size)
  // It takes a flush. A line that came this many records before one has had to wait for the next.
  | by_flush(carried_age: Size)

// The most records that a line waited for, if every line came out within a few doses and none was
// left at the close. Such a filter only looks ahead, and its silences say nothing about its wait.
fn look_ahead(trace: Trace, dose: Size) -> Size? {
  if trace.history.count(step => step.records > 0) < trusted_writes { return none }

  placed = try origins.of(trace)
  var longest = 0
  for Progress { step, fed, written } in steps.progress(trace.history) {
    first = written - step.records
    for origin in placed[first..written] {
      if step.cause is not :close {
        longest = max(longest, fed - origin)
      } else if first == 0 or origin > placed[first - 1] {
        return none
      }
    }
  }

  if longest <= 3 * dose { Size(longest) } else { none }
}

// For a stage that was caught, the most records that it takes to bring out a line, if any will do.
fn bound_of<S: Starter>(inquiry: Inquiry<S>) -> Size? {
  trace = inquiry.first_run
  if trace.verdict_given(:held) is :timed_on_input(_) { return none }

  dose = inquiry.settings.largest_dose
  all = suspects.of(trace, dose).map(suspect => suspect.write)
  measured = input_block.measure(trace, all, dose, (from, to) => inquiry.replay(from, to))
  block = measured else return look_ahead(trace, dose)
  if input_block.keeps_lone_line(inquiry, all, block) { none } else { block }
}

// If the stage stalls, no line was seen to outlast a flush.
pub fn by_flush<S: Starter>(inquiry: Inquiry<S>) -> Release {
  if not inquiry.settings.wants_delay { return :by_flush(0) }
  :by_flush(carry.age(inquiry) catch Stalled(_) { 0 })
}

// If the stage stalls, no bound was shown, so its lines are taken to wait for a flush.
pub fn of<S: Starter>(inquiry: Inquiry<S>) -> Release {
  bound = bound_of(inquiry) catch Stalled(_) { none }
  if bound is some(records) { :within(records) } else { by_flush(inquiry) }
}
