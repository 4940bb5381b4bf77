// What a stage was seen to do, one step at a time.
import ./counters { Counters }

pub data Dose { records: Size, bytes: Size }

pub type Cause =
  | dose(Dose)
  // Time passed with no new input. This is how long the oldest unanswered input had waited.
  | pause(Duration)
  | close

pub data Step {
  cause: Cause,
  output: Size = 0,               // the bytes that emerged
  records: Size = 0,              // how many records ended in them
  cuts_a_record: Bool = false,    // Output emerged, and it stopped partway through a record.
  counters: Counters? = none,     // how far the counters moved, if that's known
  after_pause: Duration? = none,  // how long the stage had sat silent, if that was a whole pause
}

pub fn Step.dose(self) -> Dose? {
  if @cause is :dose(dose) { dose } else { none }
}

pub fn Step.records_fed(self) -> Size { @dose()?.records else 0 }

pub fn Step.wrote_one_record(self) -> Bool { @records == 1 and not @cuts_a_record }

// Whether output emerged during a pause.
pub fn Step.is_late(self) -> Bool { @cause is :pause(_) and @output > 0 }

// Whether this step's output looks like a buffer being emptied, and not like a reply to its dose.
// The factor leaves room for a filter that decorates the lines that it keeps.
pub fn is_burst(steps: [Step], at: Size) -> Bool {
  require at < steps.size

  step = steps[at]
  dose = step.dose() else return false
  follows_silence = at > 0 and steps[at - 1].output == 0
  follows_silence and step.output > 2 * dose.bytes
}

// Whether a pause brought nothing, and then the very next dose brought a burst of whole records. A
// stage does that if it only looks at its clock when a line arrives.
pub fn is_overdue(steps: [Step], at: Size) -> Bool {
  require at < steps.size

  steps[at].after_pause is not none and not steps[at].cuts_a_record and is_burst(steps, at)
}

// A stage's output, in bytes, by what brought it out.
pub data Tally {
  answered: Size = 0,  // at once, in proportion to a dose
  burst: Size = 0,     // at once, but as a burst
  late: Size = 0,      // during a pause
  held: Size = 0,      // when input closed
  largest_dose: Size = 0,
  bursts: Size = 0,  // how many there were
}

pub spec fn may_be_burst(step: Step) -> Bool {
  step.cause is :dose(dose) and step.output > 2 * dose.bytes
}

pub fn tally(steps: [Step]) -> Tally {
  claim (result.answered + result.burst > 0)
    == any step in steps { step.output > 0 and step.cause is :dose(_) }
  claim (result.late > 0) == any step in steps { step.is_late() }
  claim (result.held > 0) == any step in steps { step.output > 0 and step.cause is :close }
  claim if result.burst > 0 {
    any step in steps { may_be_burst(step) }
  }

  var sums = Tally {}
  for at, step in steps {
    match step.cause {
      :dose(dose) => {
        sums.largest_dose = max(sums.largest_dose, dose.bytes)
        if is_burst(steps, at) {
          sums.burst += step.output
          sums.bursts += 1
        } else {
          sums.answered += step.output
        }
      }
      :pause(_) => sums.late += step.output
      :close => sums.held += step.output
    }
  }

  sums
}

pub fn Tally.before_close(self) -> Int { @answered + @burst + @late }

pub fn Tally.is_mostly_answered(self) -> Bool { @answered > @burst + @late }

// A stage that holds nothing back may still end with a summary, or keep its last line to compare
// with the next.
pub fn Tally.kept_little(self) -> Bool { @held <= @largest_dose }

// The input from one output to the next, as positions among the records that were fed.
pub data Gap { from: Size, to: Size, output: Size } where from <= to

pub fn Gap.records(self) -> Size { @to - @from }

pub spec fn records_in(steps: [Step]) -> Int {
  steps.sum(step => if step.cause is :dose(dose) { dose.records } else { 0 })
}

// The last gap runs to the close, and is given no output. Less than `least` bytes doesn't end a
// gap.
pub fn gaps(steps: [Step], least: Size = 1) -> List<Gap> {
  // Each record that was fed is in just one gap.
  claim result.size > 0 and result[0].from == 0 and result[result.size - 1].to == records_in(steps)
  claim every at in 1..result.size { result[at].from == result[at - 1].to }

  // A silence is never cut short, since a gap only ends where enough came out.
  claim every gap in result[..result.size - 1] {
    any at in 0..steps.size {
      steps[at].output >= least and gap.to == records_in(steps[..at + 1])
    }
  }

  var found = List<Gap>(), from: Size = 0, to: Size = 0
  for step in steps {
    if step.dose() is some(dose) { to += dose.records }
    if step.output >= least and step.cause is not :close {
      found.push(Gap { from, to, output: step.output })
      from = to
    }
  }

  found.push(Gap { from, to, output: 0 })
  found
}

// The most records that were fed from one output to the next.
pub fn longest_gap(steps: [Step]) -> Size {
  gaps(steps).map(gap => gap.records()).max() else panic("there's always a last gap")
}

// The most records in a run of doses that's no longer than this, or in any one dose.
pub fn most_records_in(steps: [Step], bytes: Size) -> Size {
  doses = steps.filter_map(step => step.dose())
  var most: Size = 0, first: Size = 0, records = 0, length = 0
  for last, dose in doses {
    records += dose.records
    length += dose.bytes
    while length > bytes and first < last {
      records -= doses[first].records
      length -= doses[first].bytes
      first += 1
    }

    most = max(most, records)
  }

  most
}

pub fn records_fed(steps: [Step]) -> Int { steps.sum(step => step.records_fed()) }

pub fn bytes_fed(steps: [Step]) -> Int { steps.sum(step => step.dose()?.bytes else 0) }

// A step, and how many records had been fed and written by its end.
pub data Progress { step: read Step, fed: Size, written: Size }

pub fn progress(steps: [Step]) -> List<Progress> {
  var found = List<Progress>(), fed: Size = 0, written: Size = 0
  for step in steps {
    fed += step.records_fed()
    written += step.records
    found.push(Progress { step, fed, written })
  }

  found
}

// How far the counters moved in all. It's none unless that's known for every step.
pub fn total_counters(steps: [Step]) -> Counters? {
  claim (result is none) == steps.any(step => step.counters is none)
  claim if result is some(total) {
    total.read == steps.sum(step => step.counters?.read else 0)
      and total.written == steps.sum(step => step.counters?.written else 0)
  }

  var total = Counters {}
  for step in steps { total = total.plus(try step.counters) }
  total
}
