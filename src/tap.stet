// A real stage: a shell command whose streams all lead to this program.
import error
import exec
import net
import ./outlets { Outlets }
import ./proc
import ./stage { Ending, Sighting, Stage }

// Linux adds a process's counters to its parent's when it's waited for, and hides a zombie's from
// all but root. So each stage runs under a shell that outlives it, and whose counters then have its
// last flush in them. That shell closes the streams, to say that the stage has ended, and waits for
// descriptor 3 to close.
const keeper = `/bin/sh -c -- "$1" 3<&-; code=$?; exec <&- >&- 2>&-; read _ <&3; exit $code`

const most_bytes_per_look = 1 << 20

pub type Tap {
  child: exec.Child,
  pid: Int,
  input: net.Conn,
  input_reader: net.Conn,  // A copy of the stage's own end shows whether it has read everything.
  output: net.Conn,
  errors: net.Conn,
  release: net.Conn,  // the other end of the keeper's descriptor 3
  dose: List<u8> = [],
  sent: Size = 0,  // A long dose doesn't fit in the pipe all at once.
  is_input_closed: Bool = false,
  has_ended: Bool = false,
  last_steady: proc.Snapshot? = none,
  has_lost_orphan: Bool = false,
  piped: ProofOnly<List<u8>> = proof_only([]),  // all that its input pipe has accepted
  seen: ProofOnly<List<u8>> = proof_only([]),   // all the output that `look` has returned
}
  claim @sent <= @dose.size

// Returns the end to read, and the end to write.
fn pipe() -> (net.Conn, net.Conn) {
  match take Exec.pipe() {
    :ok(reader, writer) => (reader, writer)
    :failed(cause) => fail error.other("can't make a pipe: {cause}")
  }
}

// Returns the same two ends. Line breaks go through unchanged, so that sizes stay exact.
fn terminal() -> (net.Conn, net.Conn) {
  :ok(master, device) = Exec.open_terminal(24, 80) else fail error.other("can't open a terminal")
  :ok(usual) = Exec.modes(device) else fail error.other("can't read a terminal's modes")
  var modes = copy usual
  modes.set([:opost], false)
  :done = Exec.set_modes(device, modes) else fail error.other("can't set a terminal's modes")
  (master, device)
}

pub fn start(command: Str, writes_to_terminal: Bool) -> Tap {
  // A stage is only ever started as a tree of processes that ends with it, or with this program.
  claim before exec.start(_, options) { options.group == :tree(0s) }
  claim if succeeds { result.fed().is_empty() and result.written().is_empty() }

  (input_reader, input) = pipe()
  (output, output_writer) = if writes_to_terminal { terminal() } else { pipe() }
  (errors, errors_writer) = pipe()
  (release_reader, release) = pipe()
  options = exec.Start {
    input: :conn(input_reader.id()),
    output: :conn(output_writer.id()),
    error: :conn(errors_writer.id()),
    extra_fds: [release_reader.id()],
    group: :tree(0s),
    input_permit: exec.any_input(),
  }

  child = match exec.start(exec.any_program("/bin/sh", ["-c", keeper, "sh", command]), options) {
    :started(started) => started
    :not_runnable => fail error.other("/bin/sh can't be run")
    :failed(cause) => fail error.other("can't start /bin/sh: {cause}")
  }

  Net.close(output_writer)
  Net.close(errors_writer)
  Net.close(release_reader)
  pid = Exec.pid(child)
  proc.check_support(pid) catch e { fail error.other("can't read a process's counters: {e}") }
  Tap { child, pid, input, input_reader, output, errors, release }
}

// Returns whether any bytes went.
fn Tap.send(edit self) -> Bool {
  // It offers the pipe what's unsent, and moves on by just as much as the pipe took.
  spec unsent = (old @dose)[old @sent..]
  claim before Net.write_some(pipe_end, bytes) {
    identical(pipe_end, old @input) and bytes == unsent
  }

  claim Net.write_some.calls.size <= 1
  claim every Net.write_some(_, _) returned reply {
    if reply is :sent(count) { @piped == old @piped + unsent[..count] }
  }

  claim Net.write_some called or @piped == old @piped
  claim @piped + @dose[@sent..] == old @piped + unsent and @seen == old @seen

  if @is_input_closed or @sent == @dose.size { return false }
  :sent(count) =
    Net.write_some(@input, @dose[@sent..]) else panic("this program keeps a reader open")
  @piped = proof_only(@piped + @dose[@sent..@sent + count])
  @sent += count
  count > 0
}

// Adds what has arrived to `bytes`, and returns whether the stream has ended.
fn drain(stream: net.Conn, edit bytes: List<u8>) -> Bool {
  while bytes.size < most_bytes_per_look {
    :ok(count) = Net.read_some(stream, edit bytes, most_bytes_per_look) else return true
    if count == 0 { break }
  }

  false
}

pub Tap is Stage {
  // So the pipe is only ever given the start of what the stage is fed.
  spec fn fed(self) -> [u8] { @piped + @dose[@sent..] }

  spec fn written(self) -> [u8] { @seen }

  // Writing to a pipe wakes its reader before the write returns. So if every thread is asleep in
  // two snapshots, and nothing moved between them, the stage has done all that it will do unaided.
  fn look(edit self) -> Sighting {
    var output = List<u8>(), errors = List<u8>()
    had_ended = drain(@output, edit output)
    _ = drain(@errors, edit errors)
    first = proc.snapshot(@pid)

    // To `peek`, the end of the stream is input too.
    has_unread_input =
      not @is_input_closed and (@sent < @dose.size or Net.peek(@input_reader) is :has_input)
    is_steady = first.is_asleep and proc.snapshot(@pid) == first
    if is_steady {
      if @last_steady is some(earlier) and first.has_lost_orphan(earlier) {
        @has_lost_orphan = true
      }

      @last_steady = first
    }

    // This follows the snapshots, or a stage that's waiting for more of its dose could seem done.
    has_sent = @send()
    size_before = output.size + errors.size
    @has_ended = drain(@output, edit output)
    _ = drain(@errors, edit errors)
    has_moved = has_sent or output.size + errors.size > size_before or @has_ended != had_ended
    is_at_rest = is_steady and not has_moved
    @seen = proof_only(@seen + output)
    Sighting {
      counters: if @has_lost_orphan { none } else { first.counters },
      output,
      errors,
      is_at_rest,
      has_unread_input,
      has_ended: @has_ended,
    }
  }

  fn outlets(self) -> Outlets? { outlets.of(try proc.descriptors(@pid)) }

  fn feed(edit self, bytes: [u8]) {
    @dose = concat([@dose[@sent..], bytes])
    @sent = 0
    _ = @send()
  }

  fn close_input(edit self) {
    @is_input_closed = true
    Net.close(@input)
  }

  fn stop(edit self) -> Ending {
    Net.close(@release)
    if not @has_ended {
      _ = exec.stop(@child, :term, 1s)
      return :stopped_by_us
    }

    match exec.wait_for_end(@child) {
      :exited(code) => :exited(code)
      :killed(signal) => :killed(signal)
      :gone | :timed_out => :stopped_by_us
    }
  }
}
