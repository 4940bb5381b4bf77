// Finds whether a stage carries lines over a flush, as one with two buffers in a row does.
import ./closing
import ./filling
import ./origins
import ./records
import ./rerun { Glance, Inquiry }
import ./stage { Starter }
import ./steps { Progress }
import ./trace { Trace }
import ./writes { Write }

// Which flushes are checked, in percent of the way through. They're uneven, so that they can't keep
// time with the buffers.
const places_checked = [100, 62, 85, 24, 47, 71]

// How much output it owed, in all, once so many records were fed. That's less a summary of the
// given size.
fn owed<S: Starter>(inquiry: Inquiry<S>, fed: Size, summary: Int) -> Int {
  trace = inquiry.first_run
  Glance { written, closing: left } = inquiry.glance(trace.transcript.stretch(0, fed))

  // If its lines are the same on each run, they show where even a summary that grows begins.
  later = trace.transcript.output.slice(written, trace.transcript.output.size) else []
  alike = closing.common_start(left.bytes, later)
  is_repeated = records.count(later.first_items(alike)) > 0
  written + if is_repeated { alike } else { left.size - summary }
}

// Closing the input brings out all that the stage owes for it. If it owed more some time before a
// flush than it had written after, the rest was that old and had to wait for another. Only a few
// flushes are checked, and a line may be half as old again as this finds.
fn age_by_closing<S: Starter>(inquiry: Inquiry<S>, flushes: [Write]) -> Size {
  start = Clock.monotonic()
  summary = owed(inquiry, 0, 0)
  var oldest: Size = 0
  for percent in places_checked {
    flush = flushes.get((percent * flushes.size).ceil_div(100) - 1) else break
    while Clock.monotonic() - start < inquiry.settings.time_limit {
      fed = Size.of(min(flush.dose_start, flush.end - (3 * oldest / 2 + 1))) else break
      if owed(inquiry, fed, summary) <= flush.offset + flush.size { break }
      oldest = flush.end - fed
    }
  }

  oldest
}

// Goes by where each line of the output came from.
fn age_by_text(trace: Trace, placed: [Size]) -> Size {
  least_flush = filling.least_flush(trace.history)
  var oldest: Size = 0
  for Progress { step, fed, written } in steps.progress(trace.history) {
    if step.cause is not :dose(_) or step.output < least_flush { continue }

    // A record that couldn't be placed, such as a heartbeat, has the origin of the one before.
    latest = placed[..written].last() else 0
    if placed[written..].first_where(origin => origin > latest) is some(next) {
      if next <= fed - step.records_fed() { oldest = max(oldest, fed - next) }
    }
  }

  oldest
}

// The most records before a flush that a line was found to have come, and still outlasted it. One
// that came with the same dose doesn't count.
pub fn age<S: Starter>(inquiry: Inquiry<S>) -> Size {
  trace = inquiry.first_run
  if origins.of(trace) is some(placed) { return age_by_text(trace, placed) }

  least_flush = filling.least_flush(trace.history)
  age_by_closing(inquiry, writes.of(trace).filter(write => write.size >= least_flush))
}
