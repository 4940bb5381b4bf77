// When each record reaches a stage. Time is counted in lines of the log, which arrive evenly.
import ./origins
import ./steps { Progress, Step }
import ./trace { Trace }
import ./verdict { Verdict }

// `times[n]` is when the nth record arrives, and `times[0]` is when the log starts.
pub type Timeline {
  times: List<Size>,
  // How much sooner a record may have arrived, if an earlier timer's lines couldn't be placed.
  pub readonly uncertainty: Size? = none,
} where times.size > 0
  claim @times[0] == 0

pub fn of_log(lines: Size) -> Timeline {
  claim every to in 0..=lines {
    every from in 0..=to { result.between(from, to) == to - from }
  }

  Timeline { times: List.filled_by(lines + 1, n => n) }
}

pub fn Timeline.records(self) -> Size { @times.size - 1 }

// The time from the arrival of one record to that of another.
pub spec fn Timeline.between(self, from: Int, to: Int) -> Int {
  if 0 <= from <= to < @times.size { @times[to] - @times[from] } else { 0 }
}

// The longest that it takes for `count` more records to arrive, anywhere from the `from`th to the
// `to`th. If there aren't that many, it's the time for them all.
pub fn Timeline.longest(self, count: Size, from: Size, to: Size) -> Int {
  require from <= to < @times.size
  claim every start in from..=to {
    if start + count <= to { @times[start + count] - @times[start] <= result }
  }

  if from + count > to { return @times[to] - @times[from] }
  var longest = 0
  for start in from..to - count + 1 {
    longest = max(longest, @times[start + count] - @times[start])
  }

  longest
}

// How many records have arrived by then.
pub fn Timeline.records_by(self, time: Size) -> Size { @times[1..].count(each => each <= time) }

// The arrivals from the first pass of a sample, and then `more` as it goes round again.
pub fn Timeline.looped(self, sample_lines: Size, more: Size) -> Timeline {
  once = @records_by(sample_lines)
  var times = copy @times[..once + 1]
  if once > 0 {
    for n in 1..=more { times.push(times[n] + sample_lines) }
  }

  Timeline { times }
}

// The longest that it takes for `count` more records to arrive, from any point. That includes going
// round the end of the sample, which the run may not have done.
pub fn Timeline.longest_anywhere(self, count: Size, sample_lines: Size) -> Int {
  claim result >= 0
  claim every start: Size { @between(start, start + count) <= result }

  again = @looped(sample_lines, count)
  max(@longest(count, 0, @records()), again.longest(count, 0, again.records()))
}

// The longest time for which records keep arriving less than `gap` apart, over two passes.
pub fn Timeline.longest_spell(self, gap: F64, sample_lines: Size) -> Int {
  times = @looped(sample_lines, @records_by(sample_lines)).times
  var longest = 0, start = 0
  for n in 1..times.size {
    if n == 1 or F64(times[n] - times[n - 1]) >= gap { start = times[n] }
    longest = max(longest, times[n] - start)
  }

  longest
}

// How many of the latest records of input are taken to have made a write. A timer's lines that
// couldn't be placed are taken to have come together, which makes for the longer wait.
fn sources(verdict: Verdict, within: Size?, step: Step, since_write: Size) -> Size {
  match verdict {
    :prompt | :unjudged(_) => step.records_fed()
    :block_buffered | :holding_everything => min(since_write, within else since_write)
    :timed(_) | :timed_on_input(_) => min(since_write, step.records)
  }
}

// When a stage's first `count` records of output would reach the next stage, if it didn't hold
// them. Its own wait is added apart from that.
pub fn Timeline.through(self, trace: Trace, count: Size) -> Timeline {
  verdict = trace.verdict()
  heading = Size(trace.records_out - trace.history.sum(step => step.records))
  var times = List<Size>.filled(min(heading, count) + 1, 0)

  // A timer's write, or an input block's, doesn't show where in that input the kept lines were.
  hides_origins = trace.has_timer() or trace.releases_within() is not none
  if hides_origins and origins.of(trace) is some(placed) {
    times.append(placed.first_items(count + 1 - times.size).map(origin => @times[origin]))
    return Timeline { times, uncertainty: @uncertainty }
  }

  var previous: Size = 0, longest_between: Size = 0
  for Progress { step, fed, .. } in steps.progress(trace.history) {
    spread = sources(verdict, trace.releases_within(), step, fed - previous)
    for n in 1..=min(step.records, count + 1 - times.size) {
      times.push(@times[fed - spread + (n * spread).ceil_div(step.records)])
    }

    if step.records > 0 {
      longest_between = max(longest_between, @times[fed] - @times[previous])
      previous = fed
    }
  }

  Timeline {
    times,
    uncertainty: if trace.has_timer() {
      (@uncertainty else 0) + longest_between
    } else {
      @uncertainty
    },
  }
}
