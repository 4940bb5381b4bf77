// Tells lines that a stage was keeping back from what it prints at the close anyway.
import ./records
import ./words

// A summary may grow and shrink by this many bytes as the input goes on, since its figures change
// and it may quote a line. Less is allowed for where size is all that there is to go by.
const summary_wobble = 512
const unseen_summary_wobble = 64

// A shorter word may be a count that happens to be in the input too.
const least_quoted_bytes = 4

// What came out when a stage's input closed. A redirected stage has a size and no bytes.
pub data Closing { size: Size = 0, bytes: List<u8> = [] }

fn Closing.records(self) -> Int { records.count(@bytes) }

// What closing the input brought out at three points around one write.
pub data Closings {
  early: Closing,  // just after the write before it
  late: Closing,   // shortly before it
  after: Closing,
}

// Whether the late closing has several more lines of `input` in it than the early one, which turn
// up in `write`. A batch may join them into one record, and a summary may quote a single line.
fn Closings.has_joined_lines(self, write: [u8], input: [u8]) -> Bool {
  gained = words.bag(@late.bytes).without(words.bag(@early.bytes))
  written = gained.shared_with(words.bag(write))
  if 3 * written.bytes() < 2 * gained.bytes() { return false }

  quoted = written.shared_with(words.bag(input))
  lines = records.split(input)
  quoted.bytes() > 0 and lines.all(line => quoted.without(words.bag(line)).bytes() > 0)
}

// Held output builds up, and is gone once it's written. A summary stays, or goes on growing.
fn Closings.rise_and_fall(self, write: [u8], input: [u8]) -> Int {
  anyway = max(@early.size, @after.size)
  extra = @late.size - anyway
  wobble = if @late.bytes.is_empty() { unseen_summary_wobble } else { summary_wobble }
  has_more_records = @late.records() > max(@early.records(), @after.records())
  is_held = extra > 0
    and (anyway == 0 or has_more_records or extra > wobble or @has_joined_lines(write, input))
  if is_held { extra } else { 0 }
}

// The bytes of `write` whose records were in the late closing, and not in both of the others. This
// finds a stage that always holds as much, such as one that runs a line behind.
fn Closings.foreseen(self, write: [u8]) -> Int {
  claim if @late.bytes.is_empty() or (@early == @late and @late == @after) { result == 0 }

  early = records.copies(@early.bytes)
  late = records.copies(@late.bytes)
  after = records.copies(@after.bytes)
  var bytes = 0
  for record, count in records.copies(write) {
    extra = (late.get(record) else 0) - min(early.get(record) else 0, after.get(record) else 0)
    if extra > 0 { bytes += min(extra, count) * (record.size + 1) }
  }

  bytes
}

// Whether a record of `write` was in the late closing, and in neither of the others.
pub fn Closings.has_passing_record(self, write: [u8]) -> Bool {
  claim if @late.bytes.is_empty() or @early == @late or @late == @after { not result }

  early = records.copies(@early.bytes)
  late = records.copies(@late.bytes)
  after = records.copies(@after.bytes)
  records.copies(write).any((record, _) => {
    late.has(record) and not early.has(record) and not after.has(record)
  })
}

// How many bytes of `write` the stage was already holding at the late closing. `input` is what it
// had been fed by then, since its write before.
pub fn Closings.held(self, write: [u8], input: [u8]) -> Int {
  // A stage that had nothing to write at the close, or always the same, was holding nothing.
  claim if @late == Closing {} or (@early == @late and @late == @after) { result == 0 }

  max(@rise_and_fall(write, input), @foreseen(write))
}

// How many bytes the two begin with alike.
pub fn common_start(first: [u8], second: [u8]) -> Size {
  var size: Size = 0
  while first.get(size) is some(byte) and second.get(size) == byte { size += 1 }
  size
}

// The records of a closing that `write` begins with. The last may go on in `write`, as a batch's
// does, where the closing has only punctuation.
fn Closing.opening_of(self, write: [u8]) -> [u8] {
  common = common_start(@bytes, write)
  rest = @bytes[common..]
  line_end = records.first_end(rest) else rest.size
  is_whole = words.of(rest[..line_end]).is_empty() and not words.is_inside_word(write, common)
  if is_whole { return @bytes[..common] }

  @bytes.first_items(records.last_end(@bytes[..common]) else 0)
}

// Whether `text`, which follows the output `before`, is mostly taken from `input`. A count of the
// lines that were kept or discarded isn't.
pub fn quotes(text: [u8], before: [u8], input: [u8]) -> Bool {
  if records.is_cut(before) and not text.trim().is_empty() and input.contains(text) { return true }

  all = words.bag(text)
  quoted = all.shared_with(words.bag(input)).bytes()
  quoted >= least_quoted_bytes and 3 * quoted >= 2 * all.bytes()
}

// Whether the late closing brought forward the very lines that `write` begins with. This is surer
// than `held`, so a line or two will do. The stage wrote `before` up to then, and was lately fed
// `input`.
pub fn Closings.begins(self, write: [u8], before: [u8], input: [u8]) -> Bool {
  claim if @late.bytes.is_empty() or @late == @after { not result }

  if @late.bytes.is_empty() or @late == @after { return false }
  opening = @late.opening_of(write).trim_end()

  // A summary may begin the same way each time, or repeat the last line.
  if @after.bytes.starts_with(opening) or before.trim_end().ends_with(opening) { return false }
  quotes(opening, before, input)
}
