// linewait [OPTIONS] PIPELINE...
import cli
import error
import exec
import io
import system
import ./bench
import ./inbox { Inbox }
import ./listing
import ./pipeline { NotAPipeline }
import ./probe { DoseSize, Settings }
import ./rate { Rate }
import ./remedy
import ./report
import ./sample { Line, Sample }
import ./slot { Slot }
import ./stage { Skip, Starter }
import ./tap { Tap }
import ./trace { Trace }
import ./trial { Subject }

// There's no other way to start a stage, so the claim on `tap.start` covers every run of one.
claim never uses exec.start except [tap.start, pipeline.parses]

// Each of those runs goes through `start_stage`, which leaves a skipped stage alone.
claim never uses tap.start except [start_stage]

// There's only one way to write to a stage too.
claim never uses Net.write except [tap.Tap.send, pipeline.parses]

type Parts = List<Text> where it.size > 0, "give the pipeline to examine"
type LineCount = Int where it >= 1
type StageNumber = Int where it >= 1, "must be a stage's number, counting from 1"
type Wait = Duration where it > 0s, "must be more than zero"

// Feeds sample lines to a pipeline, and finds which stage holds output in a buffer.
data Options {
  parts: Parts,                // a quoted shell pipeline, whole or in parts
  sample: cli.File?,           // the lines to feed, if not standard input
  rate: Rate?,                 // estimate the delay at this log rate, such as 30/m
  terminal: Bool,              // have the last stage write to a terminal, and not a pipe
  steps: Bool,                 // also list each step in each stage's counters
  remedy: Bool,                // find and test a remedy for each stage that holds output
  skip: List<StageNumber>,     // never run stage N, such as a pager, or any stage after it
  lines: LineCount = 100_000,  // the most lines to feed, repeating the sample
  dose: DoseSize = 5,          // the most lines to feed at a time
  patience: Wait = 2s,         // how long to wait for a timer
  time_limit: Wait = 20s,      // how long each stage may work on its input
}

Options is cli.Cli {
  parts as "PIPELINE", sample as "-s --sample FILE", rate as "-r --rate RATE"
  terminal as "-t --terminal", skip as "--skip N"
}

fn read_lines(file: cli.File?, most: Int) -> List<Line> {
  var reader = io.reader_or_stdin(file?.path()), unread = Inbox.new(), lines = List<Line>()
  while lines.size < most {
    if unread.has_record() {
      lines.push(unread.take_dose(1).1)  // allow(slow-guard): It goes over each line once.
    } else if reader.next() is some(chunk) {
      unread.add(chunk)
    } else if unread.waiting().is_empty() {
      break
    } else {
      unread.add("\n")
    }
  }

  lines
}

fn complain(exit_code: u8, message: Str) -> u8 {
  io.report(exit_code, "linewait: {system.unquoted_line(message)}")
}

fn print(text: Str) {
  io.write_stdout(text) catch e { fail error.other("the report is incomplete: {e}") }
}

fn Options.settings(self, keeps_whole: Bool) -> Settings {
  Settings {
    largest_dose: @dose,
    patience: @patience,
    time_limit: @time_limit,
    wants_delay: @rate is not none,
    keeps_whole,
  }
}

// No line gets past a skipped stage, so a later one could only do harm.
fn Options.skip_at(self, at: Size) -> Skip? {
  if @skip.has(at + 1) { return :by_number }
  if @skip.any(number => number <= at) { :after_another } else { none }
}

// Starts the stage at a position, or a remedy in its place.
fn start_stage(command: Str, at: Size, is_last: Bool, options: Options) -> Slot<Tap> {
  // Neither a skipped stage nor any after it is ever started, and no other is left out.
  spec is_before_all_skipped = every number in options.skip { at + 1 < number }
  claim if tap.start called { is_before_all_skipped }
  claim if succeeds { (result is :running(_)) == is_before_all_skipped }
  claim before tap.start(started, _) { started == command }
  claim if succeeds { result.fed().is_empty() and result.written().is_empty() }

  if options.skip_at(at) is some(skip) { return :skipped(skip) }
  :running(tap.start(command, writes_to_terminal: options.terminal and is_last))
}

// Starts a command at one position in the pipeline.
data Launcher { command: Text, at: Size, is_last: Bool, options: read Options }

Launcher is Starter {
  fn start(self) -> Slot<Tap> fails error.Error { start_stage(@command, @at, @is_last, @options) }
}

// Runs a pipeline, and prints its report.
fn examine(commands: [Text], sample: Sample, options: Options, keeps_whole: Bool) -> List<Trace> {
  // Only these stages are started, and they're what the report describes.
  claim before tap.start(command, _) { commands.has(command) }
  claim before report.render(described, _, _, _, _) { described == commands }

  // No stage is started under another's number.
  claim before start_stage(command, at, _, given) {
    at < commands.size and command == commands[at] and given.skip == options.skip
  }

  starters = List.filled_by(commands.size, at => {
    Launcher { command: commands[at], at, is_last: at == commands.size - 1, options }
  })

  var slots = List<Slot<Tap>>()
  for starter in starters {
    invariant every each in slots { each.fed().is_empty() and each.written().is_empty() }

    slots.push(starter.start())
  }

  settings = options.settings(keeps_whole)
  traces = bench.run(edit slots, sample, settings, starters)

  var text = report.render(commands, traces, settings, sample, options.rate)
  if options.steps {
    for at, trace in traces {
      if trace.ending is :skipped(_) { continue }
      text.add("\nSteps of stage {at + 1}:\n{listing.render(trace.history)}")
    }
  }

  print(text)
  traces
}

// Tries remedies on each stage that needs one, and prints what came of them. Returns the stages
// with their remedies, if any was offered.
fn find_remedies(commands: [Text], traces: [Trace], options: Options) -> List<Text>? {
  // A trial is started under the number of the stage whose remedies are being tried.
  claim before start_stage(_, at, _, given) {
    at < commands.size
      and given.skip == options.skip
      and last remedy.for_stage(commands[at]) returned _
  }

  claim if succeeds and result is some(stages) { stages.size == commands.size }

  print("\n")
  if not traces.any(trace => trial.needs_remedy(trace)) { print(report.nothing_to_remedy) }

  settings = options.settings(keeps_whole: true)
  var remedied = copy commands, has_offer = false
  for at, first_run in traces {
    if not trial.needs_remedy(first_run) { continue }

    is_last = at == commands.size - 1
    subject = Subject { command: commands[at], first_run, is_last }
    offer = subject.find_remedy(remedy.for_stage(commands[at]), settings, command => {
      Launcher { command, at, is_last, options }
    })

    print(report.remedy_lines(at, offer))
    if offer is some(found) {
      remedied[at] = found.command
      has_offer = true
    }
  }

  if has_offer { remedied } else { none }
}

fn diagnose(commands: [Text], sample: Sample, options: Options) {
  // The pipeline that's printed is the one that's examined next.
  claim before examine(examined, _, _, _) {
    every report.remedied_pipeline(printed) returned _ { printed == examined }
  }

  // Every run has the same stages to skip, out of as many.
  claim before examine(examined, _, given, _) {
    given.skip == options.skip and examined.size == commands.size
  }

  claim before find_remedies(tried, _, given) { given.skip == options.skip and tried == commands }

  // Nothing more is run unless it's asked for.
  claim if not options.remedy { examine.calls.size <= 1 and find_remedies never called }
  claim never uses tap.start except [examine, find_remedies]

  traces = examine(commands, sample, options, keeps_whole: options.remedy)
  if not options.remedy { return }

  remedied = find_remedies(commands, traces, options) else return
  stages = pipeline.joinable(remedied)
  print(report.remedied_pipeline(stages))
  _ = examine(stages, sample, options, keeps_whole: false)
}

fn main() -> u8 {
  options = cli.read<Options>("linewait") catch e { return cli.report(e) }
  lines = read_lines(options.sample, options.lines) catch e { return complain(2, "{e}") }
  if lines.is_empty() { return complain(2, "the sample has no lines") }

  var commands = List<Text>()
  for part in options.parts {
    commands.append(pipeline.split(part) catch e {
      return match e {
        NotAPipeline(:incomplete(stage)) => complain(2, "this isn't a whole command: '{stage}'")
        NotAPipeline(:several_commands(stage)) =>
          complain(2, "put braces around a stage that has several commands: '{stage}'")
        exec.RunError(cause) => complain(1, "{cause}")
      }
    })
  }

  if options.skip.first_where(number => number > commands.size) is some(number) {
    return complain(2, "can't skip stage {number}, since the last stage is {commands.size}")
  }

  sample = Sample { lines, budget: options.lines }
  diagnose(commands, sample, options) catch e { return complain(1, "{e}") }

  0
}
