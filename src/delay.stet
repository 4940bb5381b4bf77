// Estimates the longest that a line waits in each stage, at a given log rate.
import ./filling
import ./rate { Rate }
import ./steps { Step }
import ./timeline { Timeline }
import ./trace { Trace }
import ./verdict { Verdict }

pub type Delay =
  | up_to(seconds: F64)
  | at_most(seconds: F64)  // It may be far less, since an earlier timer hid when the lines came.
  | until_closed_or_full   // A run can't tell `sort` from a buffer that it didn't fill.
  | unknown

// The log that the first stage was fed, which is the sample over and over.
data Log { rate: Rate, sample_lines: Size, fed: Size }

// Whether there's a figure, and it's at least this.
spec fn Delay.covers(self, least: F64) -> Bool {
  self is :up_to(seconds) | :at_most(seconds) and seconds >= least
}

// Whether so many lines of the log are as long as a stage was seen to go without a flush. If any
// input brings one, it's as long as that much input ever takes to arrive.
spec fn outlasts_filling(lines: Int, trace: Trace, arrivals: Timeline) -> Bool {
  if trace.finding is :caught(:within(records)) | :timer_on_input(_, :within(records)) {
    every start: Size { arrivals.between(start, start + records) <= lines }
  } else {
    every gap in steps.gaps(trace.history, filling.least_flush(trace.history)) {
      arrivals.between(gap.from, gap.to) <= lines
    }
  }
}

spec fn Delay.covers_filling(self, trace: Trace, arrivals: Timeline, rate: Rate) -> Bool {
  opaque
  any lines: Int {
    outlasts_filling(lines, trace, arrivals) and @covers(F64(lines) / rate.lines_per_second)
  }
}

// Whether this is the kind of wait that goes with a verdict. Only a timer that's put off, or one
// that has no known arrivals to go by, may have no figure.
spec fn Delay.suits(self, verdict: Verdict) -> Bool {
  match verdict {
    :prompt => self == :up_to(0.0)
    :block_buffered => self is :unknown or @covers(0.0)
    :timed(wait) | :timed_on_input(wait) =>
      self is :unknown | :until_closed_or_full or wait < 0s or @covers(wait.float_seconds())
    :holding_everything => self is :until_closed_or_full
    :unjudged(_) => self is :unknown
  }
}

fn Log.seconds(self, lines: Int) -> F64 {
  claim if lines >= 0 { result >= 0.0 }

  F64(lines) / @rate.lines_per_second
}

// The wait for a timer and some lines of the log, which were counted from these arrivals.
fn Log.wait(self, timer: Duration, lines: Int, arrivals: Timeline) -> Delay {
  claim if timer >= 0s and lines >= 0 {
    result.covers(timer.float_seconds()) and result.covers(F64(lines) / @rate.lines_per_second)
  }

  claim (result is :at_most(_)) == (arrivals.uncertainty is not none)

  seconds = timer.float_seconds() + @seconds(lines)
  prove if timer >= 0s { timer.float_seconds() >= 0.0 }
  prove if timer >= 0s and lines >= 0 {
    seconds >= timer.float_seconds() and seconds >= @seconds(lines)
  }

  uncertainty = arrivals.uncertainty else return :up_to(seconds)

  // The sample repeats, so a line can't be out by more than a pass.
  :at_most(seconds + @seconds(min(uncertainty, @sample_lines)))
}

// A timer that starts again with each of these arrivals only goes off in a lull, if there is one.
fn wait_for_lull(timer: Duration, arrivals: Timeline, log: Log) -> Delay {
  gap = timer.float_seconds() * log.rate.lines_per_second
  lines = arrivals.longest_spell(gap, log.sample_lines)
  if lines >= log.sample_lines { :until_closed_or_full } else { log.wait(timer, lines, arrivals) }
}

// A buffer's delay comes from how many lines it took to flush, and not from its size. So it's known
// where the size isn't, as for a stage that buffers its input.
fn wait_for_input(trace: Trace, timer: Duration, arrivals: Timeline, log: Log) -> Delay {
  claim if timer >= 0s {
    result.covers(timer.float_seconds()) and result.covers_filling(trace, arrivals, log.rate)
  }

  lines = if trace.releases_within() is some(records) {
    arrivals.longest_anywhere(records, log.sample_lines)
  } else {
    filling.longest_wait(trace.history, trace.carried_age(), arrivals, log.sample_lines, log.fed)
  }

  log.wait(timer, lines, arrivals)
}

// Whether a buffer was seen to be emptied with no help from a pause, which a live log may not have.
fn has_filled(history: [Step]) -> Bool {
  for at in 1..history.size {
    step = history[at]
    is_flush = history[at - 1].output == 0 and step.output > 0 and step.cause is :dose(_)
    if is_flush and step.after_pause is none { return true }
  }

  false
}

fn delay_of(trace: Trace, arrivals: Timeline?, log: Log) -> Delay {
  claim result.suits(trace.verdict())
  claim if arrivals is some(known) and trace.verdict() is :block_buffered {
    result.covers_filling(trace, known, log.rate)
  }

  match trace.verdict() {
    :prompt => :up_to(0.0)
    :timed(wait) => {
      if trace.restarts() is :nothing { return :up_to(wait.float_seconds()) }
      known = arrivals else return :unknown
      if trace.restarts() is :any_line { return wait_for_lull(wait, known, log) }
      wait_for_lull(wait, known.through(trace, trace.records_out), log)
    }
    :timed_on_input(wait) => {
      if trace.releases_within() is none and not has_filled(trace.history) {
        return :until_closed_or_full
      }

      known = arrivals else return :unknown
      wait_for_input(trace, wait, known, log)
    }
    :block_buffered => {
      known = arrivals else return :unknown
      wait_for_input(trace, 0s, known, log)
    }
    :holding_everything => :until_closed_or_full
    :unjudged(_) => :unknown
  }
}

// Each filter changes when lines arrive at every stage after it.
pub fn of_stages(traces: [Trace], sample_lines: Size, rate: Rate) -> List<Delay> {
  require traces.size > 0
  claim result.size == traces.size
  claim every at, trace in traces { result[at].suits(trace.verdict()) }

  // The first stage gets the log itself. Later ones' arrivals are only tested.
  claim if traces[0].verdict() is :block_buffered {
    result[0].covers_filling(traces[0], timeline.of_log(steps.records_fed(traces[0].history)), rate)
  }

  // What wasn't fed of the sample mustn't be taken for a lull.
  fed = steps.records_fed(traces[0].history)
  log = Log { rate, sample_lines: min(sample_lines, fed), fed }
  var delays = List<Delay>(), arrivals: Timeline? = timeline.of_log(log.fed)
  spec first_arrivals = timeline.of_log(fed)
  for at, trace in traces {
    invariant delays.size == at
    invariant at > 0 or (arrivals is some(known) and identical(known, first_arrivals))
    invariant if at > 0 and traces[0].verdict() is :block_buffered {
      delays[0].covers_filling(traces[0], first_arrivals, rate)
    }

    delays.push(delay_of(trace, arrivals, log))
    next = traces.get(at + 1) else break
    arrivals = if trace.has_read and arrivals is some(known) {
      known.through(trace, steps.records_fed(next.history))
    } else {
      none
    }
  }

  delays
}

spec fn added_up(delays: [Delay]) -> F64 {
  last = delays.last() else return 0.0
  earlier = added_up(delays[..delays.size - 1])
  if last is :up_to(seconds) | :at_most(seconds) { earlier + seconds } else { earlier }
}

// The sum of the delays that are known. It's unknown only if they all are.
pub fn total(delays: [Delay]) -> Delay {
  claim (result is :until_closed_or_full) == delays.any(delay => delay is :until_closed_or_full)
  claim (result is :unknown) == delays.all(delay => delay is :unknown)
  claim if result is :up_to(_) { not delays.any(delay => delay is :at_most(_)) }
  claim if result is :up_to(sum) | :at_most(sum) { identical(sum, added_up(delays)) }

  if delays.any(delay => delay is :until_closed_or_full) { return :until_closed_or_full }
  if delays.all(delay => delay is :unknown) { return :unknown }

  var sum = 0.0
  for at, delay in delays {
    invariant identical(sum, added_up(delays[..at]))

    if delay is :up_to(seconds) | :at_most(seconds) { sum += seconds }
  }

  if delays.any(delay => delay is :at_most(_)) { :at_most(sum) } else { :up_to(sum) }
}

// An estimate doesn't deserve more than about three figures.
pub fn Delay.describe(self) -> Text {
  seconds = match self {
    :up_to(known) | :at_most(known) => known
    :until_closed_or_full => return "until closed or full"
    :unknown => return "unknown"
  }

  if seconds == 0.0 { return "none" }
  if seconds < 0.95 { return "{(seconds * 1000.0).ceil().to_fixed(0)} ms" }
  if seconds < 120.0 { return "{seconds.to_fixed(1)} s" }
  if seconds < 7200.0 { return "{(seconds / 60.0).to_fixed(1)} min" }
  if seconds < 172_800.0 { return "{(seconds / 3600.0).to_fixed(1)} h" }
  "{(seconds / 86_400.0).to_fixed(1)} days"
}
