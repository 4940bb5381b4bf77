// Runs a whole pipeline, and carries each stage's output to the next in doses.
import sha256 { Sha256 }
import tasks
import ./filling
import ./holding
import ./inbox { Inbox }
import ./probe { Need, Probe, Settings, Supply }
import ./rerun { Inquiry }
import ./sample { Sample }
import ./stage { Ending, Sighting, Stage, Starter }
import ./trace { Route, Trace, Whole }
import ./transcript { Transcript }

type Station {
  inbox: Inbox,
  probe: Probe,
  ending: Ending? = none,
  transcript: Transcript = Transcript {},
  whole_input: List<u8> = [],
  whole_output: Sha256,
  surveyed: Route = :unclear,  // where any other writes go, as far as its last survey could tell
}

fn Station.new(settings: Settings, is_last: Bool, now: MonotonicTime) -> Station {
  probe = Probe.new(settings, is_last, now)
  Station { inbox: Inbox.new(), probe, whole_output: Sha256.new() }
}

// Whether more is still taken in for this stage. Once it isn't, it never is again.
fn Station.is_open(self) -> Bool { not @inbox.is_closed and @probe.is_feeding() }

// What a stage was `fed`, and what's waiting for it, are the start of its `source`. Nothing of that
// is missing while the station is open.
spec fn Station.follows(self, fed: [u8], source: [u8]) -> Bool {
  taken = fed + @inbox.waiting()
  taken.is_prefix_of(source) and (taken.size == source.size or not @is_open())
}

type Bench {
  stations: List<Station>,
  lines_fed: Size = 0,
  lines_taken: Size = 0,  // The rest of `lines_fed` are waiting for the first stage.
  passes_wanted: Size = 1,
}

spec fn Bench.carries_faithfully<S: Stage>(self, stages: [S], sample: Sample) -> Bool {
  @stations.size == stages.size > 0
    and stages[0].fed() + @stations[0].inbox.waiting() == sample.log(@lines_fed)
    and every at in 1..stages.size {
      @stations[at].follows(stages[at].fed(), stages[at - 1].written())
    }
}

fn Bench.is_behind_timer(self, at: Size) -> Bool {
  @stations[..at].any(each => each.probe.may_have_timer())
}

fn Bench.review_passes(edit self, sample: Sample) {
  wanted =
    @stations.map(each => filling.passes_wanted(each.probe.recorder.history, sample.lines.size))
  @passes_wanted = wanted.max() else panic("there's a stage")

  // How far the log gets ahead of a timer differs from run to run, and the estimate shouldn't.
  if @is_behind_timer(@stations.size - 1) {
    @passes_wanted = max(@passes_wanted, filling.trusted_passes)
  }
}

fn Bench.refill(edit self, sample: Sample, settings: Settings) {
  // It adds the log's next lines for the first stage, and touches no other.
  claim @stations.size == old @stations.size
  claim every at in 1..@stations.size { identical(@stations[at], (old @stations)[at]) }
  claim every fed: List<u8> {
    if fed + (old @stations)[0].inbox.waiting() == sample.log(old @lines_fed) {
      fed + @stations[0].inbox.waiting() == sample.log(@lines_fed)
    }
  }

  passes_before = @lines_fed / sample.lines.size
  next_dose = @stations[0].probe.next_dose_size()
  edit first = @stations[0].inbox
  if first.has_record() { return }
  @lines_taken = @lines_fed
  if first.is_closed { return }

  for _ in 0..min(next_dose, sample.budget - @lines_fed) {
    first.add(sample.lines[@lines_fed % sample.lines.size])
    @lines_fed += 1
  }

  if @lines_fed == sample.budget { first.close() }

  passes = @lines_fed / sample.lines.size
  if settings.wants_delay and passes_before < passes < filling.most_passes {
    @review_passes(sample)
  }
}

fn Bench.pass_on(edit self, from: Size, sighting: Sighting, settings: Settings) {
  edit next = @stations.get(from + 1) else return
  if not next.is_open() { return }

  next.inbox.add(sighting.output)
  if next.inbox.waiting().size > settings.most_bytes { next.inbox.close() }
}

fn Bench.supply(self, at: Size) -> Supply {
  has_backlog =
    @stations.get(at + 1) is some(next) and next.probe.is_feeding() and next.inbox.has_record()
  own = @stations[at].inbox
  if own.is_exhausted() { return :exhausted }
  if own.has_record() and not has_backlog { :ready } else { :pending }
}

// The whole sample is fed at least once, since the estimate rests on which parts of it get through.
fn Bench.need(self, at: Size, sample: Sample, settings: Settings) -> Need {
  // If the log ends too soon to time a buffer, the later stages still get the last of it.
  wants_pass = @lines_taken < @passes_wanted * sample.lines.size
    and (@stations[0].probe.is_feeding() or @passes_wanted > 1)
  is_asked = @stations.get(at + 1) is some(next)
    and next.probe.is_feeding()
    and not next.probe.is_taking_the_rest
  if wants_pass or is_asked { return :more }

  // A timer lets the log run far ahead, so what it keeps of those passes may be yet to come.
  if settings.wants_delay and @is_behind_timer(at) { :the_rest } else { :nothing }
}

// A timer's write may be of lines that were far apart in the log, and a dose of several would hide
// which of them filled a buffer. So while the stage is silent, they're given one at a time.
fn Bench.is_fed_singly(self, at: Size, settings: Settings) -> Bool {
  is_silent = @stations[at].probe.silent_doses > 0
  settings.wants_delay and is_silent and @is_behind_timer(at)
}

fn Station.look<S: Stage>(edit self, edit stage: S, settings: Settings) -> Sighting {
  sighting = stage.look()
  @probe.observe(sighting, Clock.monotonic())
  if settings.keeps_whole { @whole_output.add(sighting.output) }
  if not @probe.recorder.history.is_empty() {
    transcript.keep_start(edit @transcript.output, sighting.output, settings)
  }

  sighting
}

// Looks at where a stage's writes could be going, if they don't come through its pipe.
fn Station.survey<S: Stage>(edit self, stage: S) {
  if not @probe.recorder.counts_all_writes { return }
  found = stage.outlets() else return
  @surveyed = match found {
    :clear => :redirected
    :unwritten_file => if @probe.recorder.has_other_writes() { :unclear } else { :redirected }
    :unclear => :unclear
  }
}

// Returns whether it did anything to the stage. `dose_size` overrides the probe's choice.
fn Station.act<S: Stage>(
  edit self,
  edit stage: S,
  supply: Supply,
  need: Need,
  settings: Settings,
  dose_size: Size?,
) -> Bool {
  now = Clock.monotonic()
  match @probe.decide(supply, need, now) {
    :wait => return false
    :dose(most_records) => {
      (dose, bytes) = @inbox.take_dose(dose_size else most_records)
      @probe.note_dose(dose, now)

      // A survey is slow, and is only needed before the close in case the stage ends early.
      if @probe.doses.is_power_of_two() { @survey(stage) }
      stage.feed(bytes)
      transcript.keep_start(edit @transcript.input, bytes, settings)
      if settings.keeps_whole { @whole_input.extend(bytes) }
    }
    :close => {
      @survey(stage)
      stage.close_input()
    }
    :stop => @ending = stage.stop()
  }

  true
}

// Returns whether it did anything to the stage.
fn Bench.attend<S: Stage>(
  edit self,
  at: Size,
  edit stages: [S],
  sample: Sample,
  settings: Settings,
) -> Bool {
  proved require @carries_faithfully(stages, sample)
  claim @carries_faithfully(stages, sample)

  edit stage = stages[at]
  if @stations[at].probe.is_stopped() { return false }
  if @stations[at].probe.wants_look(Clock.monotonic()) {
    sighting = @stations[at].look(edit stage, settings)
    @pass_on(at, sighting, settings)
  }

  supply = @supply(at)
  need = @need(at, sample, settings)
  dose_size: Size? = if @is_fed_singly(at, settings) { 1 } else { none }
  has_acted = @stations[at].act(edit stage, supply, need, settings, dose_size)
  if @stations[at].probe.is_stopped() and edit @stations.get(at + 1) is some(next) {
    next.inbox.close()
  }

  has_acted
}

fn idle(is_any_at_work: Bool) {
  _ = tasks.sleep(if is_any_at_work { 20us } else { 2ms })
}

fn Station.trace(take self, settings: Settings) -> Trace {
  route: Route = if @probe.recorder.has_other_writes() { @surveyed } else { :pipe }
  var history = copy @probe.recorder.history
  if route is :unclear {
    for edit step in history { step.output = 0 }
  }

  whole = Whole { input: take @whole_input, output_digest: @whole_output.digest() }
  Trace {
    history,
    has_read: @probe.recorder.has_read,
    records_out: @probe.recorder.records_out(),
    route,
    is_slow: @probe.recorder.is_slow(),
    longest_work: @probe.recorder.longest_work,
    last_errors: @probe.recorder.last_errors,
    cutoff: @probe.cutoff,
    ending: @ending else panic("the run goes on until every stage is stopped"),
    transcript: take @transcript,
    whole: if settings.keeps_whole { whole } else { none },
  }
}

// Whether the first stage was fed the start of the log, and each other one the start of what the
// one before it wrote. If so, no byte was changed, repeated, moved or skipped.
spec fn were_fed_faithfully<S: Stage>(stages: [S], sample: Sample) -> Bool {
  (any count: Size { stages[0].fed().is_prefix_of(sample.log(count)) })
    and every at in 1..stages.size { stages[at].fed().is_prefix_of(stages[at - 1].written()) }
}

// Runs all the stages at once, until each is stopped. Their traces have no findings yet.
fn run_together<S: Stage>(edit stages: [S], sample: Sample, settings: Settings) -> List<Trace> {
  require stages.size > 0
  proved require every stage in stages { stage.fed().is_empty() and stage.written().is_empty() }
  claim were_fed_faithfully(stages, sample)
  claim result.size == stages.size

  start = Clock.monotonic()
  stations = List.filled_by(stages.size, at => Station.new(settings, at == stages.size - 1, start))
  var bench = Bench { stations }
  while not bench.stations.all(each => each.probe.is_stopped()) {
    invariant bench.carries_faithfully(stages, sample)

    bench.refill(sample, settings)
    var has_acted = false
    for at in 0..stages.size {
      invariant bench.carries_faithfully(stages, sample)

      if bench.attend(at, edit stages, sample, settings) { has_acted = true }
    }

    if not has_acted {
      idle(bench.stations.any(each => each.probe.recorder.is_step_open))
    }
  }

  var traces = List<Trace>()
  for station in take bench.stations { traces.push(station.trace(settings)) }
  traces
}

// Runs the pipeline, and then each stage again by itself, which `starters` are for.
pub fn run<S: Stage, R: Starter>(
  edit stages: [S],
  sample: Sample,
  settings: Settings,
  starters: [R],
) -> List<Trace> {
  require stages.size == starters.size > 0
  proved require every stage in stages { stage.fed().is_empty() and stage.written().is_empty() }
  claim were_fed_faithfully(stages, sample)

  // Each stage is checked once, and its trace has what was found.
  claim if succeeds {
    result.size == stages.size == holding.check.calls.size
      and every at, trace in result { holding.check.calls[at].result == trace.finding }
  }

  var traces = run_together(edit stages, sample, settings)
  for at, edit trace in traces {
    trace.finding = holding.check(Inquiry { first_run: trace, settings, starter: starters[at] })
  }

  traces
}

// Runs one stage of a pipeline by itself, and feeds it all of `input` unless it's cut off. Its
// first doses have the given numbers of records. It isn't run again, so its trace has no finding
// yet.
pub fn run_alone<S: Stage>(
  edit stage: S,
  input: [u8],
  dose_sizes: [Size],
  is_last: Bool,
  settings: Settings,
) -> Trace {
  // No byte is changed, repeated, moved or skipped.
  claim stage.fed().is_prefix_of((old stage).fed() + input)

  var station = Station.new(settings, is_last, Clock.monotonic())
  station.inbox.add(input)
  station.inbox.close()
  while not station.probe.is_stopped() {
    invariant stage.fed() + station.inbox.waiting() == (old stage).fed() + input

    if station.probe.wants_look(Clock.monotonic()) { _ = station.look(edit stage, settings) }
    supply: Supply = if station.inbox.is_exhausted() { :exhausted } else { :ready }
    has_acted =
      station.act(edit stage, supply, :more, settings, dose_sizes.get(station.probe.doses))
    if not has_acted { idle(station.probe.recorder.is_step_open) }
  }

  station.trace(settings)
}
