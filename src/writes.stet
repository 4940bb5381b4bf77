// Where each of a stage's writes came in its first run.
import ./filling
import ./steps { Progress }
import ./trace { Trace }

// The first three count records of input.
pub data Write {
  previous: Size,    // The write before it came here.
  dose_start: Size,  // The dose that brought it began here.
  end: Size,         // That dose ended here.
  offset: Size,      // in the stage's output
  size: Size,
  follows_cut: Bool = false,  // The write before it stopped inside a line.
}

// How many records it came after the write before.
pub fn Write.silence(self) -> Int { @end - @previous }

// Each write that came with a dose, as far as the input was kept.
pub fn of(trace: Trace) -> List<Write> {
  var found = List<Write>(), previous: Size = 0, offset: Size = 0, bytes_fed = 0
  var follows_cut = false
  least_flush = filling.least_flush(trace.history)
  for Progress { step, fed, .. } in steps.progress(trace.history) {
    if step.dose() is some(dose) {
      bytes_fed += dose.bytes
      if bytes_fed > trace.transcript.input.size { break }
      if step.output > 0 {
        dose_start = fed - dose.records
        found.push(Write { previous, dose_start, end: fed, offset, size: step.output, follows_cut })
      }
    }

    // What's held before a heartbeat is still held after it.
    may_be_heartbeat = step.is_late() and step.output < least_flush
    if step.output > 0 and not may_be_heartbeat {
      previous = fed
      follows_cut = step.cuts_a_record
    }

    offset += step.output
  }

  found
}
