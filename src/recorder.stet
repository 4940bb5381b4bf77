// Turns repeated looks at a stage into steps.
import ./counters { Counters }
import ./records
import ./stage { Sighting }
import ./steps { Dose, Step }

// Output that comes this soon after a dose is a reply to it, even if the stage slept in between.
pub const reply_time = 50ms

// This much of the end of a stage's error messages is kept for the report.
const kept_error_bytes = 400

pub type Recorder {
  pub readonly history: List<Step> = [],
  pub readonly has_read: Bool = false,
  pub readonly is_step_open: Bool = true,  // The stage hasn't come to rest since it last stirred.
  pub readonly dosed_at: MonotonicTime,
  pub readonly changed_at: MonotonicTime,    // when a step was last begun, or added to
  pub readonly longest_work: Duration = 0s,  // from a dose to the rest that followed it
  pub readonly last_errors: List<u8> = [],
  // It has slept with input unread, or slept after its close and then written more.
  has_fallen_behind: Bool = false,
  has_written_late: Bool = false,
  // The last stage may send its output to a file, as with `>> alerts.log`. So until something comes
  // through its pipe, its output is taken to be all that it writes, apart from error messages.
  pub readonly counts_all_writes: Bool,
  patience: Duration,
  mark: Counters? = none,  // the counters where the last step ended
  marked_at: MonotonicTime,
  is_responding: Bool = false,  // It hasn't rested since the last dose, or the close.
  unrecorded_output: Size = 0,
  unrecorded_records: Size = 0,
  unrecorded_errors: Size = 0,
  records_ended: Size = 0,
  is_inside_record: Bool = false,
  is_output_owed: Bool = false,  // There has been a dose since the last output.
  waiting_since: MonotonicTime,
}

pub fn Recorder.new(patience: Duration, counts_all_writes: Bool, now: MonotonicTime) -> Recorder {
  Recorder {
    patience,
    counts_all_writes,
    dosed_at: now,
    changed_at: now,
    marked_at: now,
    waiting_since: now,
  }
}

pub fn Recorder.records_out(self) -> Int {
  @records_ended + if @is_inside_record { 1 } else { 0 }
}

// Whether all the output in its steps went somewhere other than its pipe.
pub fn Recorder.has_other_writes(self) -> Bool {
  @counts_all_writes and @history.any(step => step.output > 0)
}

// Whether it sleeps over its lines one after another, as a lookup does. Those that it hasn't come
// to yet aren't held, however long they take.
pub fn Recorder.is_slow(self) -> Bool { @has_fallen_behind and @has_written_late }

fn Recorder.begin(edit self, cause: steps.Cause, now: MonotonicTime) {
  @history.push(Step { cause, counters: Counters {} })
  @is_step_open = true
  @is_responding = true
  @changed_at = now
  @marked_at = now
}

pub fn Recorder.note_dose(edit self, dose: Dose, now: MonotonicTime) {
  @begin(:dose(dose), now)

  // No timer that can be measured is still holding lines that have sat through a whole pause.
  follows_pause = @is_output_owed and now - @dosed_at >= @patience
  if follows_pause { @history[@history.size - 1].after_pause = now - @dosed_at }
  if follows_pause or not @is_output_owed { @waiting_since = now }
  @dosed_at = now
  @is_output_owed = true
}

pub fn Recorder.note_close(edit self, now: MonotonicTime) { @begin(:close, now) }

// Ends the open step where the stage is now. What it does before its first dose, such as loading
// libraries and printing a heading, is in no step.
fn Recorder.end_step(edit self, reading: Counters?, now: MonotonicTime) {
  if @history.last() is some(last) and (@unrecorded_output > 0 or reading != @mark) {
    goes_on = match last.cause {
      :dose(_) => @is_responding or now - @dosed_at < reply_time
      :pause(_) => false
      :close => true
    }

    if not goes_on {
      @history.push(Step { cause: :pause(now - @waiting_since), counters: Counters {} })
    }

    @add_to_last_step(reading, now)
  }

  if reading is none and edit @history.last() is some(step) { step.counters = none }
  @mark = reading
  @marked_at = now
  @unrecorded_output = 0
  @unrecorded_records = 0
  @unrecorded_errors = 0
  @is_step_open = false
}

fn Recorder.add_to_last_step(edit self, reading: Counters?, now: MonotonicTime) {
  edit step = @history[@history.size - 1]
  moved = counters.difference(@mark, reading)
  step.counters = counters.sum(step.counters, moved)
  @changed_at = now
  output = if @counts_all_writes and moved is some(known) {
    known.written - @unrecorded_errors
  } else {
    @unrecorded_output
  }

  if output > 0 {
    step.output += output
    step.records += @unrecorded_records

    // Output that has never had a record's end in it may not be made of records at all.
    step.cuts_a_record = @is_inside_record and @records_ended > 0
    @waiting_since = now
    @is_output_owed = false
    if step.cause is :pause(_) { @has_written_late = true }
    if step.cause is :close and not @is_responding { @has_fallen_behind = true }
  }
}

pub fn Recorder.observe(edit self, sighting: Sighting, now: MonotonicTime) {
  if @counts_all_writes and not sighting.output.is_empty() {
    @counts_all_writes = false
    for edit step in @history { step.output = 0 }
  }

  @unrecorded_errors += sighting.errors.size
  @last_errors = copy concat([@last_errors, sighting.errors]).last_items(kept_error_bytes)
  @unrecorded_output += sighting.output.size
  ended = records.count(sighting.output)
  @unrecorded_records += ended
  @records_ended += ended
  if not sighting.output.is_empty() { @is_inside_record = records.is_cut(sighting.output) }
  if @history.last()?.cause is some(:dose(_) | :pause(_)) and not sighting.has_unread_input {
    @has_read = true
  }

  if @has_read and sighting.is_at_rest and sighting.has_unread_input { @has_fallen_behind = true }

  if @is_responding and @history.last()?.cause is some(:dose(_)) {
    @longest_work = max(@longest_work, now - @dosed_at)
  }

  // A stage that never rests is recorded by the clock. It's still replying to its dose, since work
  // isn't a timer, however long it takes.
  if sighting.is_at_rest or now - @marked_at >= @patience {
    @end_step(sighting.counters, now)
  } else {
    @is_step_open = true
  }

  if sighting.is_at_rest { @is_responding = false }
}
