// Tries remedies on a stage that holds output, and picks the one to offer.
import ./bench
import ./holding
import ./probe { Settings }
import ./rerun { Inquiry }
import ./stage { Starter }
import ./trace { Trace, Whole }

// A stage, and what it did in the pipeline's run.
pub data Subject { command: Str, first_run: read Trace, is_last: Bool }

pub type Effect = prompt | holds_less

pub data Offer { command: Text, effect: Effect, is_compared: Bool }

pub fn needs_remedy(trace: Trace) -> Bool {
  trace.verdict() is :block_buffered | :holding_everything
}

fn whole_of(trace: Trace) -> read Whole {
  trace.whole else panic("the settings keep whole runs when remedies are wanted")
}

// The lines of input that it takes to flush have to be halved, unless it never flushed before.
fn effect_of(before: Trace, after: Trace) -> Effect? {
  if after.verdict() is :prompt { return :prompt }
  if after.verdict() is not :block_buffered { return none }

  // A stage that only holds the end of a line may have taken none.
  (from, to) = (before.records_to_flush(), after.records_to_flush())
  is_halved = to < from and 2 * to <= from
  if is_halved or before.verdict() is :holding_everything { :holds_less } else { none }
}

// The size of the doses can change a stage's figures, and even its output. So a trial gets the same
// ones as before, which leaves the remedy as the only difference.
type Dosing = as_before | growing

// Runs a command in the stage's place, on the input that the stage had.
fn Subject.run<S: Starter>(
  self,
  command: Str,
  dosing: Dosing,
  settings: Settings,
  starter_of: fn(Str) -> S,
) -> Trace {
  dose_sizes: List<Size> = match dosing {
    :as_before => @first_run.history.filter_map(step => step.dose()?.records)
    :growing => []
  }

  var stage = starter_of(command).start()
  bench.run_alone(edit stage, whole_of(@first_run).input, dose_sizes, @is_last, settings)
}

fn Subject.judge<S: Starter>(
  self,
  command: Str,
  settings: Settings,
  starter_of: fn(Str) -> S,
) -> Trace {
  var trace = @run(command, :as_before, settings, starter_of)
  starter = starter_of(command)
  trace.finding = holding.check(Inquiry { first_run: trace, settings, starter })
  trace
}

// Whether a run got through the input, or ended of its own accord.
fn Subject.is_finished_by(self, trace: Trace) -> Bool {
  trace.cutoff is some(:ended_early) or whole_of(trace).input == whole_of(@first_run).input
}

// A run that was cut short doesn't show all the output. If the pipeline's own run used up its time,
// that happens to about half of them. Larger doses are quicker, though they're no use for a
// verdict.
fn Subject.finish<S: Starter>(
  self,
  command: Str,
  take attempt: Trace,
  settings: Settings,
  starter_of: fn(Str) -> S,
) -> Trace? {
  if @is_finished_by(attempt) { return attempt }

  hurried = Settings { ..settings, largest_dose: 1_000_000, time_limit: settings.time_limit * 2 }
  again = @run(command, :growing, hurried, starter_of)
  if @is_finished_by(again) { again } else { none }
}

fn Subject.has_same_output(self, trace: Trace) -> Bool {
  whole_of(trace).output_digest == whole_of(@first_run).output_digest
}

// Whether the stage's output differs from the first run's even with no remedy. This is asked after
// each trial whose output differed, since a time stamp may only change once a minute.
fn Subject.varies<S: Starter>(self, settings: Settings, starter_of: fn(Str) -> S) -> Bool {
  attempt = @run(@command, :as_before, settings, starter_of)
  plain = @finish(@command, attempt, settings, starter_of) else return false
  plain.ending == @first_run.ending and not @has_same_output(plain)
}

// Returns none if the remedy doesn't help, or is thrown out.
fn Subject.try_remedy<S: Starter>(
  self,
  command: Str,
  settings: Settings,
  starter_of: fn(Str) -> S,
) -> Offer? {
  judged = @judge(command, settings, starter_of)
  effect = try effect_of(@first_run, judged)
  finished = try @finish(command, judged, settings, starter_of)
  if finished.ending != @first_run.ending { return none }

  is_same = @has_same_output(finished)
  if not is_same and not @varies(settings, starter_of) { return none }
  Offer { command, effect, is_compared: is_same and @first_run.route is not :redirected }
}

// Whether a run of this command was given a verdict that bears out the offer's line.
spec fn was_seen_to_work<S: Starter>(offer: Offer, before: Trace) -> Bool {
  any Subject.judge<S>(_, command) returned after {
    command == offer.command and match offer.effect {
      :prompt => after.verdict() is :prompt
      :holds_less => after.verdict() is :block_buffered
        and (before.verdict() is :holding_everything
          or (before.records_to_flush() > 0
            and 2 * after.records_to_flush() <= before.records_to_flush()))
    }
  }
}

// Whether this command took all of a run's input or ended by itself, and then had that run's exit
// status. Its output was the same too, or it wasn't, as `is_same` says.
spec fn has_repeated<S: Starter>(command: Str, before: Trace, is_same: Bool) -> Bool {
  any Subject.run<S>(_, ran) returned again {
    ran == command
      and again.ending == before.ending
      and again.whole is some(second)
      and before.whole is some(first)
      and (second.input == first.input or again.cutoff is some(:ended_early))
      and is_same == (second.output_digest == first.output_digest)
  }
}

// `remedies` are whole commands, in the order to try them. `starter_of` says how to start one in
// the stage's place.
pub fn Subject.find_remedy<S: Starter>(
  self,
  remedies: [Text],
  settings: Settings,
  starter_of: fn(Str) -> S,
) -> Offer? {
  // A remedy is only offered if that very command was run, and seen to do what its line says.
  claim if result is some(offer) { was_seen_to_work<S>(offer, @first_run) }

  // It left the exit status alone, and the output too unless that also changed with no remedy.
  claim if result is some(offer) {
    has_repeated<S>(offer.command, @first_run, is_same: true)
      or (has_repeated<S>(offer.command, @first_run, is_same: false)
        and has_repeated<S>(@command, @first_run, is_same: false))
  }

  // One that has no warning was seen to write the very same bytes.
  claim if result is some(offer) and offer.is_compared {
    has_repeated<S>(offer.command, @first_run, is_same: true)
      and @first_run.route is not :redirected
  }

  var fallback: Offer? = none
  for command in remedies {
    // One that can't be started is thrown out.
    offer = (@try_remedy(command, settings, starter_of) catch _ { none }) else continue
    if offer.effect is :prompt { return offer }
    if fallback is none { fallback = offer }
  }

  fallback
}
