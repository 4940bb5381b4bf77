import tasks

const two_lines = Dose { records: 2, bytes: 10 }

fn Recorder.see(edit self, read: Size, written: Size, output: Str = "", is_at_rest: Bool = true) {
  sighting = Sighting { counters: Counters { read, written }, output: output.bytes, is_at_rest }
  @observe(sighting, Clock.monotonic())
}

// The stage has read 5,000 bytes of libraries and printed a heading, and has just had a dose.
fn dosed() -> Recorder {
  var recorder = Recorder.new(2s, counts_all_writes: false, now: Clock.monotonic())
  recorder.see(5000, 2, "#\n")
  recorder.note_dose(two_lines, Clock.monotonic())
  recorder
}

test "a busy stage's reply is one step, without what it did at startup" {
  var recorder = dosed()
  recorder.see(5010, 4, "a\n", is_at_rest: false)
  _ = tasks.sleep(1s)
  recorder.see(5010, 6, "b\n")
  counters = Counters { read: 10, written: 4 }
  expect recorder.history == [Step { cause: :dose(two_lines), output: 4, records: 2, counters }]
  expect recorder.has_read and recorder.records_out() == 3
}

test "output just after a rest is still a reply, and later output is a pause" {
  var recorder = dosed()
  recorder.see(5010, 2)
  _ = tasks.sleep(5ms)
  recorder.see(5010, 5, "a\nb")
  _ = tasks.sleep(1s)
  recorder.see(5010, 6, "\n")
  expect recorder.history.map(step => (step.cause, step.output, step.cuts_a_record))
    == [(:dose(two_lines), 3, true), (:pause(1s), 1, false)]
}

test "a wait is timed from the oldest unanswered dose" {
  var recorder = dosed()
  recorder.see(5010, 2)
  _ = tasks.sleep(300ms)
  recorder.note_dose(two_lines, Clock.monotonic())
  recorder.see(5020, 2)
  _ = tasks.sleep(700ms)
  recorder.see(5020, 4, "a\n")
  expect recorder.history.last()?.cause == :pause(1s)
}

test "counters that go down give no difference" {
  var recorder = dosed()
  recorder.see(10, 4, "a\n")
  expect recorder.history
    == [Step { cause: :dose(two_lines), output: 2, records: 1, counters: none }]
}

test "a stage that never rests still has its step ended" {
  var recorder = dosed()
  _ = tasks.sleep(2s)
  recorder.see(5010, 2, is_at_rest: false)
  expect not recorder.is_step_open
}

test "work that outlasts the patience is still a reply, and not a timer" {
  var recorder = dosed()
  for written in 3..=5 {
    _ = tasks.sleep(2s)
    recorder.see(5010, written, "\n", is_at_rest: written == 5)
  }

  expect recorder.history.map(step => (step.cause, step.output)) == [(:dose(two_lines), 3)]
  expect recorder.longest_work == 6s
}

data Look { read: u8, written: u8, is_at_rest: Bool, wait_ms: u8, is_dosed_after: Bool }

test "the steps add up to exactly what the counters and the pipe showed" (looks: List<Look>) {
  var recorder = dosed(), read: Size = 0, written: Size = 0
  for look in looks {
    _ = tasks.sleep(Duration.from_ms(look.wait_ms))
    read += look.read
    written += look.written
    recorder.see(5000 + read, 2 + written, "x".repeat(look.written), look.is_at_rest)
    if look.is_dosed_after { recorder.note_dose(two_lines, Clock.monotonic()) }
  }

  recorder.see(5000 + read, 2 + written)
  moved = recorder.history.map(step => step.counters else panic("every reading succeeded"))
  expect moved.sum(step => step.read) == read and moved.sum(step => step.written) == written
  expect recorder.history.sum(step => step.output) == written
}

test "the last stage's other writes stand for its output until its pipe has some" {
  var recorder = Recorder.new(2s, counts_all_writes: true, now: Clock.monotonic())
  recorder.see(0, 0)
  recorder.note_dose(two_lines, Clock.monotonic())
  warned = Sighting { counters: Counters { read: 10, written: 15 }, errors: "oops\n".bytes }
  recorder.observe(warned, Clock.monotonic())
  expect recorder.counts_all_writes and recorder.history.map(step => step.output) == [10]

  recorder.note_dose(two_lines, Clock.monotonic())
  recorder.see(20, 27, "a\n")
  expect not recorder.counts_all_writes and recorder.history.map(step => step.output) == [0, 2]
}

test "a wait isn't timed from before its dose, or from before a whole pause" {
  var recorder = dosed()
  recorder.see(5010, 4, each("", "a\n"))
  _ = tasks.sleep(5s)
  recorder.note_dose(two_lines, Clock.monotonic())
  recorder.see(5020, 4)
  _ = tasks.sleep(700ms)
  recorder.see(5020, 6, "b\n")
  expect recorder.history.last()?.cause == :pause(700ms)
}
