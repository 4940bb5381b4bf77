// Runs a whole pipeline, and carries each stage's output to the next in doses.
import sha256 { Sha256 }
import tasks
import ./filling
import ./holding { Finding, Release }
import ./inbox { Inbox }
import ./outlets { Outlets }
import ./probe { Cutoff, Need, Probe, Settings, Supply }
import ./recorder { Sighting }
import ./records
import ./rerun { Transcript }
import ./steps { Step }
import ./timing { Restarts }
import ./verdict { Skip, Verdict }

pub type Ending = exited(Int) | killed(signal: Int) | stopped_by_us | skipped(Skip)

// A stage that's running. None of these waits for it, apart from `stop`.
pub trait Stage {
  spec fed(self) -> [u8]      // all that it has been given
  spec written(self) -> [u8]  // all that it has been seen to write

  look(edit self) -> Sighting
    claim @fed() == (old self).fed() and @written() == (old self).written() + result.output

  outlets(self) -> Outlets?  // none if they can't be read just now

  feed(edit self, bytes: [u8])
    claim @fed() == (old self).fed() + bytes and @written() == (old self).written()

  close_input(edit self)
    claim @fed() == (old self).fed() and @written() == (old self).written()

  stop(edit self) -> Ending
    claim @fed() == (old self).fed() and @written() == (old self).written()
}

// The budget and the estimate both count on a line being what a dose takes for one record.
pub type Line = List<u8> where records.is_one(it)

// The lines are fed in order, over and over, up to `budget` in all.
pub data Sample { lines: List<Line>, budget: Int } where lines.size > 0

// The first `count` lines of the log, which is the sample over and over.
pub spec fn Sample.log(self, count: Int) -> [u8] {
  if count <= 0 { [] } else { @log(count - 1) + @lines[(count - 1) % @lines.size] }
}

// All of a run, with any heading, and however long. A stage may write without end, so its output is
// only kept as a digest.
pub data Whole { input: List<u8>, output_digest: [u8; 32] }

// All that was learned about one stage.
pub data Trace {
  history: List<Step>,
  has_read: Bool = true,
  records_out: Size = 0,
  is_redirected: Bool = false,       // Its output was measured by its counters alone.
  has_unclear_writes: Bool = false,  // They may not be output, so its steps have none.
  is_slow: Bool = false,             // It fell behind its input, and wrote with no more.
  longest_work: Duration = 0s,
  last_errors: List<u8> = [],
  cutoff: Cutoff? = none,
  ending: Ending = :exited(0),
  transcript: Transcript = Transcript {},
  whole: Whole? = none,            // if the settings asked for it
  finding: Finding = :not_caught,  // what running it again showed
}

pub fn Trace.verdict(self) -> Verdict {
  claim if result is :block_buffered { @finding is :caught(_) }
  claim if result is :timed_on_input(_) { @finding is :caught(_) | :timer_on_input(_, _) }
  claim if @finding is :caught(_) | :timer_on_input(_, _) | :lingered | :left_lines {
    result is not :prompt | :timed(_)
  }

  claim if @finding is :released { result is not :prompt }
  claim if @finding is :timer(found) and result is :timed(wait) { wait == found.wait }

  if @ending is :skipped(skip) { return :unjudged(:skipped(skip)) }
  verdict.judge(@history, @has_read, @finding.evidence())
}

pub fn Trace.release(self) -> Release? {
  if @finding is :caught(release) | :timer_on_input(_, release) { release } else { none }
}

// The most records of input that it takes to bring out a held line, if any records will do.
pub fn Trace.releases_within(self) -> Size? {
  if @release() is some(:within(records)) { records } else { none }
}

// The most records of input that it took to flush.
pub fn Trace.records_to_flush(self) -> Size { @releases_within() else steps.longest_gap(@history) }

// How many records of input before a flush a line has come, and still outlasted it.
pub fn Trace.carried_age(self) -> Size {
  if @release() is some(:by_flush(age)) { age } else { 0 }
}

pub fn Trace.restarts(self) -> Restarts {
  if @finding is :timer(found) { found.restarts } else { :nothing }
}

// Whether it wrote by the clock, even if the clock couldn't be measured.
pub fn Trace.has_timer(self) -> Bool {
  @verdict() is :timed(_) | :timed_on_input(_) | :unjudged(:late_once | :untimed | :lingered)
}

// Whether catching the stage would change its verdict.
pub fn Trace.is_in_doubt(self) -> Bool {
  verdict.judge(@history, @has_read, :held) != verdict.judge(@history, @has_read, :nothing)
}

// Adds as much as fits to a copy of a stream.
pub fn keep_start(edit kept: List<u8>, bytes: [u8], settings: Settings) {
  kept.extend(bytes.first_items(settings.most_bytes - kept.size))
}

type Station {
  inbox: Inbox,
  probe: Probe,
  ending: Ending? = none,
  transcript: Transcript = Transcript {},
  whole_input: List<u8> = [],
  whole_output: Sha256,
  are_writes_output: Bool = false,  // as far as its last survey could tell
}

fn Station.new(settings: Settings, is_last: Bool, now: MonotonicTime) -> Station {
  probe = Probe.new(settings, is_last, now)
  Station { inbox: Inbox.new(), probe, whole_output: Sha256.new() }
}

// Whether more is still taken in for this stage. Once it isn't, it never is again.
fn Station.is_open(self) -> Bool { not @inbox.is_closed and @probe.is_feeding() }

// What a stage was `fed`, and what's waiting for it, are the start of its `source`. Nothing of that
// is missing while the station is open.
spec fn Station.follows(self, fed: [u8], source: [u8]) -> Bool {
  taken = fed + @inbox.waiting()
  taken.is_prefix_of(source) and (taken.size == source.size or not @is_open())
}

type Bench {
  stations: List<Station>,
  lines_fed: Size = 0,
  lines_taken: Size = 0,  // The rest of `lines_fed` are waiting for the first stage.
  passes_wanted: Size = 1,
}

spec fn Bench.carries_faithfully<S: Stage>(self, stages: [S], sample: Sample) -> Bool {
  @stations.size == stages.size > 0
    and stages[0].fed() + @stations[0].inbox.waiting() == sample.log(@lines_fed)
    and every at in 1..stages.size {
      @stations[at].follows(stages[at].fed(), stages[at - 1].written())
    }
}

fn Bench.is_behind_timer(self, at: Size) -> Bool {
  @stations[..at].any(each => each.probe.may_have_timer())
}

fn Bench.review_passes(edit self, sample: Sample) {
  wanted =
    @stations.map(each => filling.passes_wanted(each.probe.recorder.history, sample.lines.size))
  @passes_wanted = wanted.max() else panic("there's a stage")

  // How far the log gets ahead of a timer differs from run to run, and the estimate shouldn't.
  if @is_behind_timer(@stations.size - 1) {
    @passes_wanted = max(@passes_wanted, filling.trusted_passes)
  }
}

fn Bench.refill(edit self, sample: Sample, settings: Settings) {
  // It adds the log's next lines for the first stage, and touches no other.
  claim @stations.size == old @stations.size
  claim every at in 1..@stations.size { identical(@stations[at], (old @stations)[at]) }
  claim every fed: List<u8> {
    if fed + (old @stations)[0].inbox.waiting() == sample.log(old @lines_fed) {
      fed + @stations[0].inbox.waiting() == sample.log(@lines_fed)
    }
  }

  passes_before = @lines_fed / sample.lines.size
  next_dose = @stations[0].probe.next_dose_size()
  edit first = @stations[0].inbox
  if first.has_record() { return }
  @lines_taken = @lines_fed
  if first.is_closed { return }

  for _ in 0..min(next_dose, sample.budget - @lines_fed) {
    first.add(sample.lines[@lines_fed % sample.lines.size])
    @lines_fed += 1
  }

  if @lines_fed == sample.budget { first.close() }

  passes = @lines_fed / sample.lines.size
  if settings.wants_delay and passes_before < passes < filling.most_passes {
    @review_passes(sample)
  }
}

fn Bench.pass_on(edit self, from: Size, sighting: Sighting, settings: Settings) {
  edit next = @stations.get(from + 1) else return
  if not next.is_open() { return }

  next.inbox.add(sighting.output)
  if next.inbox.waiting().size > settings.most_bytes { next.inbox.close() }
}

fn Bench.supply(self, at: Size) -> Supply {
  has_backlog =
    @stations.get(at + 1) is some(next) and next.probe.is_feeding() and next.inbox.has_record()
  own = @stations[at].inbox
  if own.is_exhausted() { return :exhausted }
  if own.has_record() and not has_backlog { :ready } else { :pending }
}

// The whole sample is fed at least once, since the estimate rests on which parts of it get through.
fn Bench.need(self, at: Size, sample: Sample, settings: Settings) -> Need {
  // If the log ends too soon to time a buffer, the later stages still get the last of it.
  wants_pass = @lines_taken < @passes_wanted * sample.lines.size
    and (@stations[0].probe.is_feeding() or @passes_wanted > 1)
  is_asked = @stations.get(at + 1) is some(next)
    and next.probe.is_feeding()
    and not next.probe.is_taking_the_rest
  if wants_pass or is_asked { return :more }

  // A timer lets the log run far ahead, so what it keeps of those passes may be yet to come.
  if settings.wants_delay and @is_behind_timer(at) { :the_rest } else { :nothing }
}

// A timer's write may be of lines that were far apart in the log, and a dose of several would hide
// which of them filled a buffer. So while the stage is silent, they're given one at a time.
fn Bench.is_fed_singly(self, at: Size, settings: Settings) -> Bool {
  is_silent = @stations[at].probe.silent_doses > 0
  settings.wants_delay and is_silent and @is_behind_timer(at)
}

fn Station.look<S: Stage>(edit self, edit stage: S, settings: Settings) -> Sighting {
  sighting = stage.look()
  @probe.observe(sighting, Clock.monotonic())
  if settings.keeps_whole { @whole_output.add(sighting.output) }
  if not @probe.recorder.history.is_empty() {
    keep_start(edit @transcript.output, sighting.output, settings)
  }

  sighting
}

fn Station.has_other_writes(self) -> Bool {
  @probe.recorder.is_redirected and @probe.recorder.history.any(step => step.output > 0)
}

// Looks at where a stage's writes could be going, if they don't come through its pipe.
fn Station.survey<S: Stage>(edit self, stage: S) {
  if not @probe.recorder.is_redirected { return }
  found = stage.outlets() else return
  @are_writes_output = match found {
    :clear => true
    :unwritten_file => not @has_other_writes()
    :unclear => false
  }
}

// Returns whether it did anything to the stage. `dose_size` overrides the probe's choice.
fn Station.act<S: Stage>(
  edit self,
  edit stage: S,
  supply: Supply,
  need: Need,
  settings: Settings,
  dose_size: Size?,
) -> Bool {
  now = Clock.monotonic()
  match @probe.decide(supply, need, now) {
    :wait => return false
    :dose(most_records) => {
      (dose, bytes) = @inbox.take_dose(dose_size else most_records)
      @probe.note_dose(dose, now)

      // A survey is slow, and is only needed before the close in case the stage ends early.
      if @probe.doses.is_power_of_two() { @survey(stage) }
      stage.feed(bytes)
      keep_start(edit @transcript.input, bytes, settings)
      if settings.keeps_whole { @whole_input.extend(bytes) }
    }
    :close => {
      @survey(stage)
      stage.close_input()
    }
    :stop => @ending = stage.stop()
  }

  true
}

// Returns whether it did anything to the stage.
fn Bench.attend<S: Stage>(
  edit self,
  at: Size,
  edit stages: [S],
  sample: Sample,
  settings: Settings,
) -> Bool {
  proved require @carries_faithfully(stages, sample)
  claim @carries_faithfully(stages, sample)

  edit stage = stages[at]
  if @stations[at].probe.is_stopped() { return false }
  if @stations[at].probe.wants_look(Clock.monotonic()) {
    sighting = @stations[at].look(edit stage, settings)
    @pass_on(at, sighting, settings)
  }

  supply = @supply(at)
  need = @need(at, sample, settings)
  dose_size: Size? = if @is_fed_singly(at, settings) { 1 } else { none }
  has_acted = @stations[at].act(edit stage, supply, need, settings, dose_size)
  if @stations[at].probe.is_stopped() and edit @stations.get(at + 1) is some(next) {
    next.inbox.close()
  }

  has_acted
}

fn idle(is_any_at_work: Bool) {
  _ = tasks.sleep(if is_any_at_work { 20us } else { 2ms })
}

fn Station.trace(take self, settings: Settings) -> Trace {
  has_unclear_writes = @has_other_writes() and not @are_writes_output
  var history = copy @probe.recorder.history
  if has_unclear_writes {
    for edit step in history { step.output = 0 }
  }

  is_redirected = @has_other_writes() and @are_writes_output
  whole = Whole { input: take @whole_input, output_digest: @whole_output.digest() }
  Trace {
    history,
    has_read: @probe.recorder.has_read,
    records_out: @probe.recorder.records_out(),
    is_redirected,
    has_unclear_writes,
    is_slow: @probe.recorder.is_slow(),
    longest_work: @probe.recorder.longest_work,
    last_errors: @probe.recorder.last_errors,
    cutoff: @probe.cutoff,
    ending: @ending else panic("the run goes on until every stage is stopped"),
    transcript: take @transcript,
    whole: if settings.keeps_whole { whole } else { none },
  }
}

// `restart` starts the stage at a position afresh, once all of `stages` are stopped.
pub fn run<S: Stage, E>(
  edit stages: [S],
  sample: Sample,
  settings: Settings,
  restart: fn(Size) -> S fails E,
) -> List<Trace> {
  require stages.size > 0
  proved require every stage in stages { stage.fed().is_empty() and stage.written().is_empty() }

  // The first stage is fed the start of the log, and each other one the start of what the one
  // before it wrote. So no byte is changed, repeated, moved or skipped.
  claim any count: Size { stages[0].fed().is_prefix_of(sample.log(count)) }
  claim every at in 1..stages.size { stages[at].fed().is_prefix_of(stages[at - 1].written()) }

  // Each stage is checked once, and its trace has what was found.
  claim if succeeds {
    result.size == stages.size == holding.check.calls.size
      and every at, trace in result { holding.check.calls[at].result == trace.finding }
  }

  start = Clock.monotonic()
  stations = List.filled_by(stages.size, at => Station.new(settings, at == stages.size - 1, start))
  var bench = Bench { stations }
  while not bench.stations.all(each => each.probe.is_stopped()) {
    invariant bench.carries_faithfully(stages, sample)

    bench.refill(sample, settings)
    var has_acted = false
    for at in 0..stages.size {
      invariant bench.carries_faithfully(stages, sample)

      if bench.attend(at, edit stages, sample, settings) { has_acted = true }
    }

    if not has_acted {
      idle(bench.stations.any(each => each.probe.recorder.is_step_open))
    }
  }

  var traces = List<Trace>()
  for station in take bench.stations { traces.push(station.trace(settings)) }
  for at, edit trace in traces {
    trace.finding = holding.check(trace, settings, () => restart(at))
  }

  traces
}

// Runs one stage of a pipeline by itself, and feeds it all of `input` unless it's cut off. Its
// first doses have the given numbers of records. It isn't run again, so its trace has no finding
// yet.
pub fn run_alone<S: Stage>(
  edit stage: S,
  input: [u8],
  dose_sizes: [Size],
  is_last: Bool,
  settings: Settings,
) -> Trace {
  // No byte is changed, repeated, moved or skipped.
  claim stage.fed().is_prefix_of((old stage).fed() + input)

  var station = Station.new(settings, is_last, Clock.monotonic())
  station.inbox.add(input)
  station.inbox.close()
  while not station.probe.is_stopped() {
    invariant stage.fed() + station.inbox.waiting() == (old stage).fed() + input

    if station.probe.wants_look(Clock.monotonic()) { _ = station.look(edit stage, settings) }
    supply: Supply = if station.inbox.is_exhausted() { :exhausted } else { :ready }
    has_acted =
      station.act(edit stage, supply, :more, settings, dose_sizes.get(station.probe.doses))
    if not has_acted { idle(station.probe.recorder.is_step_open) }
  }

  station.trace(settings)
}
