// Works out which record of its input each record of a stage's output came from, by their words.
//
// A timer's write may cover thousands of lines of a fast run, so its time says little about theirs.
import ./records
import ./steps { Progress }
import ./trace { Trace }
import ./words

// This many records in a row may be left unplaced, as a heading or a rule between lines is.
const most_unplaced = 3

// A record that fits no line has been compared with all that it could have come from. The search
// is given up once that has made it go through the input this many times.
const most_scans = 5

// A record's words, as sorted numbers. Those that no line of the input has are left out.
type Words = List<Size>

data Written { words: Words, fed: Size, is_at_close: Bool }

fn is_within(part: [Size], whole: [Size]) -> Bool {
  var matched: Size = 0
  for word in whole {
    if part.get(matched) == word { matched += 1 }
  }

  matched == part.size > 0
}

// Whether the record is a part of the line, or is the line with more added.
fn Written.fits(self, line: [Size]) -> Bool { is_within(@words, line) or is_within(line, @words) }

// Returns the stage's input and output. It's none if only their start was kept.
fn read(trace: Trace) -> (List<Words>, List<Written>)? {
  if trace.transcript.input.size < steps.bytes_fed(trace.history) { return none }

  var numbers = Map<List<u8>, Size>(), lines = List<Words>()
  for line in records.split(trace.transcript.input) {
    lines.push(words.of(line).map(word => numbers.get_or_insert(word, numbers.size)).sorted())
  }

  texts = records.split(trace.transcript.output)
  var output = List<Written>()
  for Progress { step, fed, .. } in steps.progress(trace.history) {
    for _ in 0..step.records {
      known = words.of(try texts.get(output.size)).filter_map(word => numbers.get(word))
      output.push(Written { words: known.sorted(), fed, is_at_close: step.cause is :close })
    }
  }

  (lines, output)
}

// Gives each record the first line that fits it, after those that are taken.
fn earliest(lines: [Words], output: [Written]) -> List<Size?>? {
  var found = List<Size?>(), next: Size = 0, missed = 0
  for record in output {
    free = if record.words.is_empty() { lines[next..next] } else { lines[next..record.fed] }
    if free.find_where(line => record.fits(line)) is some(at) {
      found.push(next + at)
      next += at + 1
    } else {
      found.push(none)
      missed += free.size
      if missed > most_scans * lines.size { return none }
    }
  }

  found
}

// Goes back from the end, and unplaces each record that could have come from a later line too.
fn drop_ambiguous(edit places: [Size?], lines: [Words], output: [Written]) {
  var end: Size = lines.size
  for at, record in reverse output {
    first = places[at] else continue
    end = lines[..min(end, record.fed)].find_last_where(line => record.fits(line))
      else panic("its first line still fits")
    if end != first { places[at] = none }
  }
}

// For each record that ended in a step, how many records of input it took to make it. One that
// can't be placed goes with the one before. It's none if too many can't.
pub fn of(trace: Trace) -> List<Size>? {
  // Lines are only placed if all of the input was kept to compare them with.
  claim if result is not none {
    trace.transcript.input.size >= steps.bytes_fed(trace.history)
  }

  (lines, output) = try read(trace)
  var places = try earliest(lines, output)
  drop_ambiguous(edit places, lines, output)

  var origins = List<Size>(), origin: Size = 0, unplaced = 0
  for at, place in places {
    if place is some(line) {
      origin = line + 1
      unplaced = 0
    } else if not output[at].is_at_close {
      unplaced += 1
      if unplaced > most_unplaced { return none }
    }

    origins.push(origin)
  }

  if origin > 0 { origins } else { none }
}

// How many records of input come before the first that made no output.
pub fn first_unused(origins: [Size]) -> Size {
  var before: Size = 0
  for origin in origins {
    if origin == before + 1 { before = origin }
  }

  before
}
