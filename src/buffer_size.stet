// Works out a buffer's size from its flushes.
import ./steps { Step }

const flushes_needed = 3

// `count` flushes were from `low` to `high` bytes. Some runtimes flush at an exact size, and others
// at the last whole line that fits, so there may be a range.
pub data Agreement { low: Size, high: Size, count: Size }

// A flush comes out in reply to a dose. It isn't one whole line, or known to be several writes.
pub spec fn is_flush(step: Step) -> Bool {
  is_several = step.counters is some(moved) and moved.written == step.output and moved.writes >= 2
  is_one_line = step.records == 1 and not step.cuts_a_record
  step.cause is :dose(_) and step.output > 0 and not is_several and not is_one_line
}

// Whether three of a stage's flushes or more, and over half of them, lie in this narrow range.
pub spec fn flushes_agree_on(history: [Step], low: Int, high: Int) -> Bool {
  agreeing = history.count(step => is_flush(step) and low <= step.output <= high)
  agreeing >= 3 and 2 * agreeing > history.count(step => is_flush(step)) and 8 * (high - low) <= low
}

// A buffer is emptied by one write, so a step of several writes says nothing about its size. If the
// stage wrote elsewhere too, the number of writes can't be put down to its output. Nor does one
// whole line say anything, though lines that are alike would agree.
fn is_one_flush(step: Step) -> Bool {
  if step.cause is not :dose(_) or step.output == 0 or step.wrote_one_record() { return false }
  counters = step.counters else return true
  counters.writes <= 1 or counters.written != step.output
}

pub fn flushes(history: [Step]) -> List<Size> {
  claim result == history.filter(step => is_flush(step)).map(step => step.output)

  history.filter(step => is_one_flush(step)).map(step => step.output)
}

// Flushes agree if they're within 5% of the middle one.
pub fn agreement(sizes: [Size]) -> Agreement? {
  // A size is reported only if three flushes or more, and most of them, were of that size.
  claim if result is some(found) {
    found.count >= 3
      and 2 * found.count > sizes.size
      and sizes.count(size => found.low <= size <= found.high) >= found.count
  }

  // Both ends of the range were seen, and they're less than an eighth apart.
  claim if result is some(found) {
    sizes.has(found.low) and sizes.has(found.high) and 8 * (found.high - found.low) <= found.low
  }

  // Three equal flushes are enough.
  claim if sizes.size >= 3 and (every size in sizes { size == sizes[0] }) {
    result is some(found) and found.low == sizes[0] and found.high == sizes[0]
  }

  middle = try sizes.sorted().get(sizes.size / 2)
  near = sizes.filter(size => 20 * (size - middle).abs() <= middle)
  if near.size < flushes_needed or 2 * near.size <= sizes.size { return none }
  Agreement { low: try near.min(), high: try near.max(), count: near.size }
}

pub fn of(history: [Step]) -> Agreement? {
  claim if result is some(found) { flushes_agree_on(history, found.low, found.high) }

  agreement(flushes(history))
}
