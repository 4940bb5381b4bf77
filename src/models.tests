// Simulated stages, whose true behavior a test knows.
import ./bench { Ending, Sample, Stage, Trace }
import ./counters { Counters }
import ./probe { Settings }
import ./recorder { Sighting }

pub type Habit =
  | at_once
  | blocks(Size)          // It writes blocks of exactly this size, as C's stdio does.
  | whole_lines(Size)     // It writes what it has once that reaches this size.
  | timer(Duration)       // It writes this long after the oldest line that it holds.
  | lazy_timer(Duration)  // The same, but only when a line arrives, or once it has 4,096 bytes.
  | reads_blocks(Size)    // It does nothing until it has read this much, as mawk does.
  | one_behind            // It writes a line when it gets the next one that it keeps.
  | at_close
  | deaf  // It never reads, and never ends.

pub data Model {
  habit: Habit,
  keeps_one_in: Size = 1,           // 0 discards every line.
  keeps_only_errors: Bool = false,  // An error starts with E.
  prints_last: Size? = none,        // It prints just this many bytes of a line.
  around: (Text, Text) = ("", ""),  // It prints these before a line, and after its line break.
  summary: Text = "",
  quits_after: Size? = none,
  received: List<u8> = [],
  sent: List<u8> = [],
  lines: Size = 0,
  unprocessed: List<u8> = [],
  buffer: List<u8> = [],
  held_since: MonotonicTime? = none,
  unseen: List<u8> = [],
  writes: Size = 0,
  has_ended: Bool = false,
  is_stopped: Bool = false,
}

fn Model.flush(edit self, size: Size) {
  if size == 0 { return }
  @unseen.extend(@buffer[..size])
  @sent.extend(@buffer[..size])
  @buffer.remove_range(0, size)
  @writes += 1
  @held_since = none
}

fn Model.take_line(edit self, line: [u8]) {
  if @keeps_only_errors and not line.starts_with("E") { return }
  @lines += 1
  if @keeps_one_in == 0 or @lines % @keeps_one_in != 0 { return }
  if @habit is :one_behind { @flush(@buffer.size) }
  @buffer.extend(concat([@around.0, line.last_items(@prints_last else line.size), "\n", @around.1]))
  match @habit {
    :at_once | :reads_blocks(_) => @flush(@buffer.size)
    :blocks(size) => while @buffer.size >= size { @flush(size) }
    :whole_lines(size) => if @buffer.size >= size { @flush(@buffer.size) }
    :timer(_) => @held_since = @held_since else Clock.monotonic()
    :lazy_timer(wait) => {
      since = @held_since else Clock.monotonic()
      @held_since = since
      if Clock.monotonic() - since >= wait or @buffer.size >= 4096 { @flush(@buffer.size) }
    }
    :one_behind | :at_close | :deaf => {}
  }
}

fn Model.take_input(edit self) {
  for line in replace(edit @unprocessed, []).split('\n') {
    if not line.is_empty() and not @has_ended { @take_line(line) }
    if @quits_after == @lines { @end() }
  }
}

fn Model.end(edit self) {
  if not @has_ended { @buffer.extend(@summary) }
  @flush(@buffer.size)
  @has_ended = true
}

pub Model is Stage {
  fn look(edit self) -> Sighting {
    if @habit is :timer(wait) and @held_since is some(since) and Clock.monotonic() - since >= wait {
      @flush(@buffer.size)
    }

    Sighting {
      counters: Counters { read: @received.size, written: @sent.size, writes: @writes },
      output: replace(edit @unseen, []),
      has_unread_input: @habit is :deaf and @lines > 0,
      has_ended: @has_ended,
    }
  }

  fn feed(edit self, bytes: [u8]) {
    if @habit is not :deaf { @received.extend(bytes) }
    for line in bytes.split('\n') {
      if line.is_empty() { continue }
      @unprocessed.extend(concat([line, "\n"]))
      block = if @habit is :reads_blocks(size) { size } else { 0 }
      if @unprocessed.size >= block { @take_input() }
    }
  }

  fn close_input(edit self) {
    if @habit is :deaf { return }
    @take_input()
    @end()
  }

  fn stop(edit self) -> Ending {
    @is_stopped = true
    if @has_ended { :exited(0) } else { :stopped_by_us }
  }
}

// Runs the stages, and leaves them as their first run did.
pub fn examine(edit stages: List<Model>, sample: Sample) -> List<Trace> {
  fresh = copy stages
  bench.run(
    edit stages,
    sample,
    Settings { patience: 300ms, wants_delay: true },
    at => copy fresh[at],
  )
}

// Ten lines of 40 to 49 bytes.
pub fn sample(budget: Size) -> Sample {
  Sample { lines: List.filled_by(10, n => concat(["x".repeat(39 + n), "\n"])), budget }
}

// Lines of `width` bytes, each of which ends with its own number.
pub fn numbered(count: Size, width: Size = 45, budget: Size = 4000) -> Sample {
  Sample { lines: List.filled_by(count, n => concat([n.zero_pad(width - 1), "\n"])), budget }
}
