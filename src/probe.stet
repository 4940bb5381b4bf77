// Decides when to dose one stage, when to pause, and when to close its input.
import ./recorder { Recorder }
import ./stage { Sighting }
import ./steps { Dose, Step }

const doses_before_first_pause = 8

// How much of one behavior has to be seen before a stage needs no more input.
const enough_replies = 50
const enough_bursts = 5
const enough_late_outputs = 3

// An estimate takes more, since two buffers in a row may be slow to get out of step.
const enough_bursts_for_delay = 20

// Doses grow by a line at a time, so no run gets as far as this.
pub type DoseSize = Int where 1 <= it <= 1_000_000

pub data Settings {
  largest_dose: DoseSize = 5,  // records
  patience: Duration = 2s,     // how long a pause lasts
  time_limit: Duration = 20s,  // how long a stage may work on its doses, and again on the close
  wants_delay: Bool = false,   // An estimate takes more input than a verdict.
  keeps_whole: Bool = false,   // A remedy is tried on all of a run, whatever `most_bytes` is.
  // A stage may write without end. What doesn't fit in this much room at a joint, or in a copy of a
  // stream, is still measured, but isn't passed on or kept.
  most_bytes: Size = 64 << 20,
}

pub type Supply =
  | ready
  | pending  // There's no record yet, or the next stage has a backlog.
  | exhausted

// What the pipeline wants of a stage once enough is known about the stage itself.
pub type Need =
  | nothing
  | the_rest  // It's to take what the stage before it still writes, and ask for no more.
  | more

pub type Action = wait | dose(most_records: Size) | close | stop

// Why the feeding stopped before its time.
pub type Cutoff = ended_early | stopped_reading | out_of_time

type Phase = feeding | closing(since: MonotonicTime) | stopped

pub type Probe {
  pub readonly recorder: Recorder,
  pub readonly cutoff: Cutoff? = none,
  pub readonly is_taking_the_rest: Bool = false,
  settings: Settings,
  phase: Phase = :feeding,
  is_at_rest: Bool = false,
  has_unread_input: Bool = false,
  has_ended: Bool = false,
  looked_at: MonotonicTime,
  time_at_work: Duration = 0s,
  pub readonly doses: Size = 0,
  pub readonly silent_doses: Size = 0,  // since the last output
  was_ever_silent: Bool = false,
  late_outputs: Size = 0,
  has_burst: Bool = false,
  has_cut_a_record: Bool = false,
  next_pause: Size? = doses_before_first_pause,  // It follows the first silent dose from this one.
  has_enough: Bool = false,
  reviewed_steps: Size = 0,  // how many steps `has_enough` takes into account
}
  // Feeding never starts again once it has stopped.
  claim every method {
    if @is_feeding() { (old self).is_feeding() }
  }

pub fn Probe.new(settings: Settings, is_last: Bool, now: MonotonicTime) -> Probe {
  recorder = Recorder.new(settings.patience, counts_all_writes: is_last, now: now)
  Probe { recorder, settings, looked_at: now }
}

pub fn Probe.is_feeding(self) -> Bool { @phase is :feeding }

pub fn Probe.is_stopped(self) -> Bool { @phase is :stopped }

// A timer that goes off during the feeding writes a burst of whole records.
pub fn Probe.may_have_timer(self) -> Bool {
  @late_outputs > 0 or (@has_burst and not @has_cut_a_record)
}

// A stage that's at work is looked at as often as possible, and one at rest now and then.
pub fn Probe.wants_look(self, now: MonotonicTime) -> Bool {
  @recorder.is_step_open or now - @looked_at >= 1ms
}

// The sizes vary, so that they can't keep time with a buffer, and so that some doses are one
// record.
pub fn Probe.next_dose_size(self) -> Size { @doses % @settings.largest_dose + 1 }

fn is_enough(history: [Step], counts_all_writes: Bool, wants_delay: Bool) -> Bool {
  sums = steps.tally(history)
  if sums.is_mostly_answered() {
    // These writes may be a side log, and the real output may be in a buffer that has yet to fill.
    return not counts_all_writes and history.count(step => step.output > 0) >= enough_replies
  }

  if history.count(step => step.is_late()) >= enough_late_outputs { return true }

  // Closing just after a flush could find the buffer empty, and then it wouldn't be caught.
  last_output = history.find_last_where(step => step.output > 0) else return false
  is_refilling = history[last_output].cuts_a_record
    or 3 * steps.longest_gap(history[last_output + 1..]) >= steps.longest_gap(history)
  is_refilling and sums.bursts >= if wants_delay { enough_bursts_for_delay } else { enough_bursts }
}

// Output in a pause, or just after one, calls for another pause, after as many doses as this one
// took.
fn Probe.confirm_timer(edit self) {
  @late_outputs += 1
  @next_pause = if @late_outputs < enough_late_outputs {
    @doses + max(@silent_doses, 1)
  } else {
    none
  }
}

pub fn Probe.observe(edit self, sighting: Sighting, now: MonotonicTime) {
  if @recorder.is_step_open or @has_unread_input { @time_at_work += now - @looked_at }
  @looked_at = now
  @is_at_rest = sighting.is_at_rest
  @has_unread_input = sighting.has_unread_input
  @has_ended = sighting.has_ended

  steps_before = @recorder.history.size
  @recorder.observe(sighting, now)
  if @recorder.is_step_open { return }
  last = @recorder.history.last() else return
  is_new_and_late = @recorder.history.size > steps_before and last.is_late()
  has_output = last.output > 0
  is_dose = last.cause is :dose(_)
  is_new_and_overdue =
    @silent_doses > 0 and steps.is_overdue(@recorder.history, @recorder.history.size - 1)
  if steps.is_burst(@recorder.history, @recorder.history.size - 1) { @has_burst = true }
  if last.cuts_a_record { @has_cut_a_record = true }
  if is_new_and_late or is_new_and_overdue { @confirm_timer() }
  if has_output { @silent_doses = 0 } else if is_dose { @was_ever_silent = true }
  if @is_pause_due() and not @is_owed_a_pause(now) { @next_pause = none }

  // Reviews are spaced out as the history grows, so that together they take linear time.
  if @recorder.history.size > @reviewed_steps + @reviewed_steps / 32 { @review() }
}

fn Probe.review(edit self) {
  @has_enough = is_enough(@recorder.history, @recorder.counts_all_writes, @settings.wants_delay)
  @reviewed_steps = @recorder.history.size
}

fn Probe.is_pause_due(self) -> Bool {
  @next_pause is some(dose) and @doses >= dose and @silent_doses > 0
}

// Whether a timer may still release something from the last dose.
fn Probe.is_owed_a_pause(self, now: MonotonicTime) -> Bool {
  has_fired = @recorder.history.last() is some(step) and step.is_late()
  @was_ever_silent and not has_fired and now - @recorder.dosed_at < @settings.patience
}

// Whether a slow stage may still be working through its last doses.
fn Probe.is_catching_up(self, now: MonotonicTime) -> Bool {
  @recorder.is_slow()
    and now - @recorder.changed_at < @settings.patience
    and now - @recorder.dosed_at < @settings.time_limit
}

fn Probe.close(edit self, cutoff: Cutoff?, now: MonotonicTime) -> Action {
  @cutoff = cutoff
  @phase = :closing(now)
  @recorder.note_close(now)
  :close
}

fn Probe.stop(edit self) -> Action {
  if @phase is :feeding { @cutoff = :ended_early }
  @phase = :stopped
  :stop
}

// After a `:dose`, the caller reports what it gave with `note_dose`.
pub fn Probe.decide(edit self, supply: Supply, need: Need, now: MonotonicTime) -> Action {
  if @phase is :stopped or @recorder.is_step_open { return :wait }
  if @has_ended { return @stop() }

  is_stuck = @is_at_rest and now - @recorder.changed_at >= @settings.patience
  if @phase is :closing(since) {
    return if is_stuck or now - since >= @settings.time_limit { @stop() } else { :wait }
  }

  is_out_of_time = @time_at_work >= @settings.time_limit
  if @has_unread_input {
    if is_out_of_time and not @is_catching_up(now) { return @close(:out_of_time, now) }
    return if is_stuck { @close(:stopped_reading, now) } else { :wait }
  }

  if @is_pause_due() { return :wait }

  // An old review isn't enough to close on, since the stage may have flushed again.
  if @has_enough and need is :nothing and @reviewed_steps < @recorder.history.size { @review() }
  is_confirming = @next_pause is some(dose) and @doses < dose
  is_known = @has_enough and not is_confirming
  @is_taking_the_rest = is_known and need is :the_rest
  wants_input = supply is not :exhausted and (need is not :nothing or not is_known)
  if wants_input and not is_out_of_time {
    return if supply is :ready { :dose(@next_dose_size()) } else { :wait }
  }

  // Whatever comes out at the close has then outlasted a whole pause.
  if @is_owed_a_pause(now) or @is_catching_up(now) { return :wait }
  @close(if wants_input { :out_of_time } else { none }, now)
}

pub fn Probe.note_dose(edit self, dose: Dose, now: MonotonicTime) {
  @recorder.note_dose(dose, now)
  @doses += 1
  @silent_doses += 1
}
