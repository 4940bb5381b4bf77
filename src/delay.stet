// Estimates the longest that a line waits in each stage, at a given log rate.
import ./bench { Trace }
import ./rate { Rate }
import ./steps

pub type Delay =
  | up_to(seconds: F64)
  | until_close  // A live log's input never closes.
  | unknown

// A buffer's delay comes from how many lines it took to flush, and not from its size. So it's known
// where the size isn't, as for a stage that buffers its input.
fn delay_of(trace: Trace, lines_per_second: F64?) -> Delay {
  match trace.verdict() {
    :prompt => :up_to(0.0)
    :timed(wait) => :up_to(wait.float_seconds())
    :timed_on_input(wait) => {
      arrivals = lines_per_second else return :unknown
      :up_to(wait.float_seconds() + 1.0 / arrivals)
    }
    :block_buffered => {
      arrivals = lines_per_second else return :unknown
      :up_to(F64(steps.longest_gap(trace.history)) / arrivals)
    }
    :holding_everything => :until_close
    :unjudged(_) => :unknown
  }
}

// How fast lines leave a stage, on average, if they arrive this fast.
fn rate_after(trace: Trace, lines_per_second: F64?) -> F64? {
  fed = steps.records_fed(trace.history)
  if not trace.has_read or fed == 0 or trace.records_out == 0 { return none }
  (try lines_per_second) * F64(trace.records_out) / F64(fed)
}

// Each filter slows the arrivals at every stage after it.
pub fn of_stages(traces: [Trace], log_rate: Rate) -> List<Delay> {
  var delays = List<Delay>(), lines_per_second: F64? = log_rate.lines_per_second
  for trace in traces {
    delays.push(delay_of(trace, lines_per_second))
    lines_per_second = rate_after(trace, lines_per_second)
  }

  delays
}

// The sum of the delays that are known. It's unknown only if they all are.
pub fn total(delays: [Delay]) -> Delay {
  if delays.any(delay => delay is :until_close) { return :until_close }
  if delays.all(delay => delay is :unknown) { return :unknown }

  var sum = 0.0
  for delay in delays {
    if delay is :up_to(seconds) { sum += seconds }
  }

  :up_to(sum)
}

// An estimate doesn't deserve more than about three figures.
pub fn Delay.describe(self) -> Text {
  seconds = match self {
    :up_to(known) => known
    :until_close => return "until input closes"
    :unknown => return "unknown"
  }

  if seconds == 0.0 { return "none" }
  if seconds < 1.0 { return "{(seconds * 1000.0).ceil().to_fixed(0)} ms" }
  if seconds < 120.0 { return "{seconds.to_fixed(1)} s" }
  if seconds < 7200.0 { return "{(seconds / 60.0).to_fixed(1)} min" }
  if seconds < 172_800.0 { return "{(seconds / 3600.0).to_fixed(1)} h" }
  "{(seconds / 86_400.0).to_fixed(1)} days"
}
