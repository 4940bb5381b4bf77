// How long a buffer may take to fill, if the sample goes round and round.
import ./steps { Gap, Step }
import ./timeline { Timeline }

// After this many passes of the sample, the gaps that were seen are taken to include the longest.
pub const trusted_passes = 5

// After this many flushes, they're taken to include one where the stage keeps most.
const trusted_flushes = 10

// The most times that the sample is fed for the sake of an estimate.
pub const most_passes = 100

// Buffers in a row slip past each other, so a longer run may carry a line that's this many times as
// old as any that was found.
const carry_allowance = 3

// How many times the sample has to go round to show this stage's longest wait. Where a buffer
// begins to fill shifts on each pass. That can be allowed for if the stage keeps most of its lines,
// but we can't see which ones a filter keeps. The shift adds a pass at most, which is little beside
// three.
pub fn passes_wanted(history: [Step], sample_lines: Size) -> Size {
  // Most flushes may pass for replies, if the buffer is small or a heartbeat comes between them.
  may_have_buffer = steps.tally(history).bursts > 0 or history.any(step => step.cuts_a_record)
  if not may_have_buffer { return 1 }

  is_filter = 2 * history.sum(step => step.records) < steps.records_fed(history)
  if is_filter and steps.longest_gap(history) < 3 * sample_lines { most_passes } else { 2 }
}

// What a run showed of a buffer. The lengths are in records of its input.
type Fillings {
  gaps: List<Gap>,
  full: List<Gap>,  // those that ended in a flush, and not in a heading or some other scrap
  usual: Size,      // how long it took to fill where the stage kept most
  quickest: Size,   // how soon it could fill
  leftover: Size,   // how soon it could take in what was left at the close
} where gaps.size > 0 and full.size > 0

// The least output that's taken to have emptied the buffer. A heartbeat leaves it as it was.
pub fn least_flush(history: [Step]) -> Size {
  claim result >= 1

  if not history.any(step => step.is_late()) { return 1 }
  largest = history.filter(step => step.cause is not :close).map(step => step.output).max()
  (largest else panic("there's a late step")).ceil_div(2)
}

fn fillings(history: [Step]) -> Fillings? {
  gaps = steps.gaps(history, least_flush(history))
  flushed = gaps.filter(gap => gap.output > 0)
  middle = try flushed.map(gap => gap.output).sorted().get(flushed.size / 2)
  full = flushed.filter(gap => 2 * gap.output >= middle)
  lengths = full.map(gap => gap.records())
  shortest = try lengths.min()

  // A length is only known to within a dose.
  dose = try history.filter_map(step => step.dose()?.records).max()
  usual = try lengths.filter(length => length <= shortest + max(shortest / 2, dose)).max()

  records_in_flush = middle * history.sum(step => step.records) / history.sum(step => step.output)
  quickest = if full.size >= trusted_flushes { usual } else { min(usual, records_in_flush) }

  // Bytes only say how full a buffer was if it always flushes about as many.
  has_one_size = full.all(gap => 20 * (gap.output - middle).abs() <= middle)
  held = if has_one_size { min(steps.tally(history).held, middle) } else { middle }
  Fillings { gaps, full, usual, quickest, leftover: quickest * held / middle }
}

// The longest wait for the records of a stretch, less some at its ends.
fn longest_skipping(arrivals: Timeline, from: Size, to: Size, skipped: Size) -> Int {
  arrivals.longest(max(to - from - skipped, 0), from, to)
}

// On another pass, the buffer may begin to fill partway through one gap, and end partway through
// the next. It then skips as much as it took in during the second.
fn Fillings.across_two_gaps(self, arrivals: Timeline) -> List<Int> {
  List.filled_by(@gaps.size - 1, at => {
    skipped = if at + 2 == @gaps.size { @leftover } else { @quickest }
    longest_skipping(arrivals, @gaps[at].from, @gaps[at + 1].to, skipped)
  })
}

// The wait of what was left at the close, if the run stopped short of the flush that it would have
// had on the next pass.
fn Fillings.round_the_end(self, arrivals: Timeline, sample_lines: Size) -> Int {
  end = arrivals.records_by(sample_lines)
  first = @full[0].to

  // One that takes more than a pass to fill may wait through the whole of its last one.
  if first > end {
    return arrivals.longest(first, 0, first).round_up(sample_lines)
  }

  last = @full[@full.size - 1]
  if last.to > end { return 0 }

  // The filling may begin after the last flush, or before it.
  again = arrivals.looped(sample_lines, first)
  max(
    longest_skipping(again, last.to, end + first, @leftover),
    longest_skipping(again, last.from, end + first, @leftover + @quickest),
  )
}

// How many records before a gap a line may have come that waits through it, if one was found to be
// `age` old. It isn't taken to wait for more fillings than that one may have.
fn Fillings.lead(self, age: Size) -> Size {
  longest = @full.map(gap => gap.records()).max() else panic("there's a full gap")
  min(carry_allowance * age, age.round_up(max(longest, 1)))
}

// The longest wait, in lines of the log, of which `log_lines` were fed. A line that was
// `carried_age` records old has outlasted a flush.
pub fn longest_wait(
  history: [Step],
  carried_age: Size,
  arrivals: Timeline,
  sample_lines: Size,
  log_lines: Size,
) -> Int {
  claim result >= 0

  // It's no shorter than any silence of the run, with that input arriving as it does in the log.
  claim every gap in steps.gaps(history, least_flush(history)) {
    arrivals.between(gap.from, gap.to) <= result
  }

  seen = fillings(history) else panic("a stage is only caught holding what it later wrote")
  var waits = seen.gaps.map(gap => arrivals.longest(gap.records(), gap.from, gap.to))
  lead = seen.lead(carried_age)
  waits.append(seen.gaps.map(gap => longest_skipping(arrivals, max(gap.from - lead, 0), gap.to, 0)))

  // An earlier filter's lull may fall anywhere in a filling.
  waits.push(arrivals.longest(seen.usual + lead, 0, arrivals.records()))
  if log_lines < trusted_passes * sample_lines {
    waits.push(arrivals.longest_anywhere(seen.usual + lead, sample_lines))
    waits.push(seen.round_the_end(arrivals, sample_lines))
    waits.append(seen.across_two_gaps(arrivals))
  }

  waits.max() else panic("there's always a last gap")
}
