// Simulated stages, whose true behavior a test knows.
import tasks
import ./bench
import ./counters { Counters }
import ./logs { ten_lines }
import ./outlets { Outlets }
import ./probe { Settings }
import ./sample { Sample }
import ./stage { Ending, Sighting, Stage, Starter }
import ./trace { Trace }
import ./verdict { Verdict }

// What a stage that looks at its clock on input measures the time from.
pub type Since = last_flush | oldest_line | last_kept_line | last_line

// It flushes if `wait` has passed when it looks, or once it has `room` bytes.
pub data ClockCheck {
  wait: Duration,
  since: Since = :last_flush,
  hears_all: Bool = true,     // It looks for the lines that it discards too.
  looks_first: Bool = false,  // It looks before it prints the line, and not after.
  room: Size = 4096,
}

pub type Habit =
  | at_once
  | blocks(Size)          // It writes blocks of exactly this size, as C's stdio does.
  | whole_lines(Size)     // It writes what it has once that reaches this size.
  | timer(Duration)       // It writes this long after the oldest line that it holds.
  | lazy_timer(Duration)  // The same, but only when a line arrives, or once it has 4,096 bytes.
  | checks_clock(ClockCheck)
  | ticks(Duration)                      // It writes what it has this often.
  | capped_timer(Duration, lines: Size)  // As `timer`, but it also writes once it has this many.
  | delays(Duration)                     // It writes each line this long after it came.
  // It sleeps this long over each line that it keeps, one after another. Unless it reads ahead, it
  // leaves more input in its pipe until it's through with what it has.
  | naps(Duration, reads_ahead: Bool)
  | reads_blocks(Size)  // It does nothing until it has read this much, as mawk does.
  | joins(lines: Size, separator: u8)  // It writes this many lines as one, as xargs does.
  | idle_timer(Duration, hears_all: Bool)  // Each line that it keeps, or any, puts its timer off.
  | one_behind  // It writes a line when it gets the next one that it keeps.
  | unfinished(bytes: Size)  // It writes all but this much of a line's end, until the next line.
  | at_close
  | deaf  // It never reads, and never ends.

pub data Model {
  habit: Habit,
  keeps_one_in: Size = 1,           // 0 discards every line.
  keeps_only_errors: Bool = false,  // An error starts with E.
  passes_others: Bool = false,      // It writes the lines that aren't errors at once.
  drops_held: Bool = false,         // It doesn't write what it's holding at its close.
  prints_last: Size? = none,        // It prints just this many bytes of a line.
  around: (Text, Text) = ("", ""),  // It prints these before a line, and after its line break.
  heading: Text = "",               // It prints this as it starts, before any input.
  summary: Text = "",
  counts_lines: Bool = false,  // Its summary ends with a line for each ten that it was fed.
  then_blocks: Size? = none,  // What it writes goes through a buffer of this size, as in `a | cut`.
  heartbeat: Duration? = none,  // It prints a line this often, which no buffer holds.
  quits_after: Size? = none,
  exit_code: Int = 0,
  work: Duration = 0s,  // how long it takes to feed it a dose
  received: List<u8> = [],
  sent: List<u8> = [],
  lines: Size = 0,
  unprocessed: List<u8> = [],
  buffer: List<u8> = [],
  held_since: MonotonicTime? = none,
  beat_at: MonotonicTime? = none,
  delayed: Deque<(MonotonicTime, Size)> = Deque(),  // when each line is due, and its size
  block: List<u8> = [],
  unseen: List<u8> = [],
  writes: Size = 0,
  has_old_lines: Bool = false,  // Its buffer has some from before the latest dose.
  wrote_old_lines: Bool = false,
  is_closed: Bool = false,
  has_ended: Bool = false,
  is_stopped: Bool = false,
}

fn Model.write(edit self, size: Size) {
  if size == 0 { return }
  @unseen.extend(@block[..size])
  @sent.extend(@block[..size])
  @block.remove_range(0, size)
  @writes += 1
}

fn Model.write_at_once(edit self, bytes: [u8]) {
  @block = concat([bytes, @block])
  @write(bytes.size)
}

fn Model.flush(edit self, size: Size) {
  if size == 0 { return }
  if @has_old_lines { @wrote_old_lines = true }
  @block.extend(@buffer[..size])
  @buffer.remove_range(0, size)
  @held_since = none
  whole = @then_blocks else @block.size
  while @block.size >= whole { @write(whole) }
}

fn Model.flush_joined(edit self) {
  if @habit is :joins(_, separator) and not @buffer.is_empty() {
    last = @buffer.size - 1
    for edit byte in @buffer[..last] {
      if byte == '\n' { byte = separator }
    }

    @flush(@buffer.size)
  }
}

// With no time to measure from, a first line is flushed at once, as in many a script.
fn Model.look_at_clock(edit self, check: ClockCheck, is_kept: Bool) {
  now = Clock.monotonic()
  is_due = if @held_since is some(since) { now - since >= check.wait } else { true }
  since = if is_due { now } else { @held_since else now }
  if is_due or @buffer.size >= check.room { @flush(@buffer.size) }
  @held_since = match check.since {
    :last_flush | :oldest_line => since
    :last_kept_line => if is_kept { now } else { since }
    :last_line => now
  }
}

fn Model.take_line(edit self, line: [u8]) {
  :checks_clock(check) = @habit else return @filter_line(line)
  is_kept = not @keeps_only_errors or line.starts_with("E")
  if not is_kept and not check.hears_all { return }
  if check.looks_first { @look_at_clock(check, is_kept) }
  if check.since is :oldest_line and @buffer.is_empty() { @held_since = Clock.monotonic() }
  @filter_line(line)
  if not check.looks_first { @look_at_clock(check, is_kept) }
}

fn Model.filter_line(edit self, line: [u8]) {
  if @habit is :idle_timer(_, true) { @held_since = Clock.monotonic() }
  if @keeps_only_errors and not line.starts_with("E") {
    if @passes_others { @write_at_once(concat([line, "\n"])) }
    return
  }

  @lines += 1
  if @keeps_one_in == 0 or @lines % @keeps_one_in != 0 { return }
  if @habit is :one_behind { @flush(@buffer.size) }
  printed = concat([@around.0, line.last_items(@prints_last else line.size), "\n", @around.1])
  @buffer.extend(printed)
  match @habit {
    :at_once | :reads_blocks(_) => @flush(@buffer.size)
    :unfinished(kept) => @flush(@buffer.size - kept)
    :blocks(size) => while @buffer.size >= size { @flush(size) }
    :whole_lines(size) => if @buffer.size >= size { @flush(@buffer.size) }
    :timer(_) => @held_since = @held_since else Clock.monotonic()
    :capped_timer(_, most) => {
      @held_since = @held_since else Clock.monotonic()
      if @buffer.count(byte => byte == '\n') >= most { @flush(@buffer.size) }
    }
    :joins(most, _) => if @buffer.count(byte => byte == '\n') >= most { @flush_joined() }
    :idle_timer(_, _) => @held_since = Clock.monotonic()
    :delays(wait) => @delayed.push_back((Clock.monotonic() + wait, printed.size))
    :naps(wait, _) => {
      start = @delayed.last().map(((due, _)) => due) else Clock.monotonic()
      @delayed.push_back((start + wait, printed.size))
    }
    :lazy_timer(wait) => {
      since = @held_since else Clock.monotonic()
      @held_since = since
      if Clock.monotonic() - since >= wait or @buffer.size >= 4096 { @flush(@buffer.size) }
    }
    :checks_clock(_) | :ticks(_) | :one_behind | :at_close | :deaf => {}
  }
}

fn Model.take_input(edit self) {
  for line in replace(edit @unprocessed, []).split('\n') {
    if not line.is_empty() and not @has_ended { @take_line(line) }
    if @quits_after == @lines { @end() }
  }
}

fn Model.end(edit self) {
  if @drops_held { @buffer.clear() }
  @flush_joined()
  if not @has_ended {
    tens = if @counts_lines { @received.count(byte => byte == '\n').ceil_div(10) } else { 0 }
    @buffer.extend(@summary + "ten\n".repeat(tens))
  }

  @flush(@buffer.size)
  @write(@block.size)
  @has_ended = true
}

fn Model.beat(edit self, now: MonotonicTime) {
  period = @heartbeat else return
  last = @beat_at else now
  @beat_at = last
  if now - last >= period {
    @beat_at = now
    @write_at_once("alive\n")
  }
}

fn Model.check_clock(edit self, now: MonotonicTime) {
  @beat(now)
  match @habit {
    :timer(wait) | :capped_timer(wait, _) | :idle_timer(wait, _) => {
      if @held_since is some(since) and now - since >= wait { @flush(@buffer.size) }
    }
    :ticks(period) => {
      is_due = @held_since is some(since) and now - since >= period
      if is_due { @flush(@buffer.size) }
      if is_due or @held_since is none { @held_since = now }
    }
    :delays(_) | :naps(_, _) => while @delayed.first() is some((due, size)) and due <= now {
      @flush(size)
      _ = @delayed.pop_front()
    }
    else => {}
  }

  if @habit is :naps(_, _) and @delayed.is_empty() {
    @take_input()
    if @is_closed and @delayed.is_empty() { @end() }
  }
}

pub Model is Stage {
  spec fn fed(self) -> [u8] { @received }

  spec fn written(self) -> [u8] { @sent[..@sent.size - @unseen.size] }

  fn look(edit self) -> Sighting {
    @buffer.extend(replace(edit @heading, ""))
    if @habit is :at_once { @flush(@buffer.size) }
    if not @has_ended { @check_clock(Clock.monotonic()) }
    Sighting {
      counters: Counters { read: @received.size, written: @sent.size, writes: @writes },
      output: replace(edit @unseen, []),
      has_unread_input: (@habit is :deaf and @lines > 0)
        or (@habit is :naps(_, _) and not @is_closed and not @unprocessed.is_empty()),
      has_ended: @has_ended,
    }
  }

  fn outlets(self) -> Outlets? { none }

  fn feed(edit self, bytes: [u8]) {
    @has_old_lines = not @buffer.is_empty()
    if @work > 0s { _ = tasks.sleep(@work) }
    if @habit is not :deaf { @received.extend(bytes) }
    if @habit is :naps(_, false) and not @delayed.is_empty() {
      @unprocessed.extend(bytes)
      return
    }

    for line in bytes.split('\n') {
      if line.is_empty() { continue }
      @unprocessed.extend(concat([line, "\n"]))
      block = if @habit is :reads_blocks(size) { size } else { 0 }
      if @unprocessed.size >= block { @take_input() }
    }
  }

  fn close_input(edit self) {
    @is_closed = true
    if @habit is :deaf | :naps(_, _) { return }
    @take_input()
    @end()
  }

  fn stop(edit self) -> Ending {
    @is_stopped = true
    if @has_ended { :exited(@exit_code) } else { :stopped_by_us }
  }
}

// A model that hasn't been run stands for every run of it.
pub Model is Starter {
  fn start(self) -> Model { copy self }
}

// Runs the stages, and leaves them as their first run did.
pub fn examine(
  edit stages: List<Model>,
  sample: Sample,
  most_bytes: Size = 64 << 20,
) -> List<Trace> {
  fresh = copy stages
  bench.run(edit stages, sample, Settings { patience: 300ms, wants_delay: true, most_bytes }, fresh)
}

// Runs the stages on ten lines, over and over.
pub fn traces_of(take stages: List<Model>, budget: Size = 4000) -> List<Trace> {
  traces = examine(edit stages, ten_lines(budget))

  // Each stage got the start of what the one before it wrote, and none was left running.
  for at in 1..stages.size { expect stages[at - 1].sent.starts_with(stages[at].received) }
  expect stages.all(stage => stage.is_stopped)
  traces
}

pub fn verdicts_of(stages: List<Model>) -> List<Verdict> {
  traces_of(stages).map(trace => trace.verdict())
}

// What's learned of the last of these stages.
pub fn last_trace(take stages: List<Model>, sample: Sample) -> Trace {
  examine(edit stages, sample)[stages.size - 1]
}

pub fn verdict_of(stage: Model, sample: Sample) -> Verdict { last_trace([stage], sample).verdict() }

pub const relay = Model { habit: :at_once }
pub const filter = Model { habit: :at_once, keeps_only_errors: true }
pub const buffer = Model { habit: :blocks(1024) }

// A pipeline that ends with this stage, and only lets errors through. The stage picks them out
// itself, or else is behind a prompt filter.
pub fn for_errors(stage: Model, is_the_filter: Bool) -> List<Model> {
  if is_the_filter { [Model { ..stage, keeps_only_errors: true }] } else { [filter, stage] }
}

pub fn summary_if(has_summary: Bool) -> Text {
  if has_summary { "done\n" } else { "" }
}

pub type Clockwork = after_first | ticking | capped | delaying

pub table timer_of(clockwork: Clockwork, wait: Duration) -> Habit {
  :after_first | _ => :timer(wait)
  :ticking     | _ => :ticks(wait)
  :capped      | _ => :capped_timer(wait, 20)
  :delaying    | _ => :delays(wait)
}

// Milliseconds for each dose, which decide how much of a log goes by before a timer goes off.
pub type Pace = Int where 0 <= it <= 3

pub table Capacity | size: Size {
  few_lines        | 200
  small            | 1024
  usual            | 4096
}

// What a stage may print around its lines, or as a summary.
pub table Decoration | text: Text {
  nothing            | ""
  color              | "\u{1b}[0m"
  rule               | "----\n"
  banner             | "=".repeat(600)
  page               | "=======\n".repeat(512)
  listing            | "one of many figures\n".repeat(5000)
}

// A filter keeps one line in this many.
pub type Scarcity = Int where 1 <= it <= 40
