// Doubts about a prompt stage, which the text of its first run may raise.
//
// A harmless stage may raise them too, as `grep -B2` does, so they don't change a verdict.
import ./records
import ./trace { Trace }
import ./words

// A dose, and where the output had got to by the next one, or by the end of the run.
data Exchange { dose: [u8], written_to: Size }

// It stops where the transcript does.
fn exchanges(trace: Trace) -> List<Exchange> {
  var found = List<Exchange>(), fed: Size = 0, written: Size = 0
  for step in trace.history {
    written += step.output
    if written > trace.transcript.output.size { break }
    if step.dose() is some(dose) {
      bytes = trace.transcript.input.slice(fed, fed + dose.bytes) else break
      found.push(Exchange { dose: bytes, written_to: written })
      fed += dose.bytes
    } else if edit found.last() is some(latest) {
      latest.written_to = written
    }
  }

  found
}

// Whether it wrote a line of an earlier dose, and more copies of it than its latest dose had. A
// line is written once its text is, since its line break may only come with the next.
pub fn wrote_after_later_input(trace: Trace) -> Bool {
  lines = records.split(trace.transcript.output)
  var earlier = Set<List<u8>>(), next: Size = 0, offset: Size = 0
  for exchange in exchanges(trace) {
    var unwritten = records.copies(exchange.dose)
    while lines.get(next) is some(line) and offset + line.size <= exchange.written_to {
      if edit unwritten.get(line) is some(copies) and copies > 0 {
        copies -= 1
      } else if earlier.has(line) {
        return true
      }

      next += 1
      offset += line.size + 1
    }

    earlier.extend(unwritten.keys())
  }

  false
}

// Whether it answered a dose by leaving words of its input after its last line break. A color code
// there keeps no text from the next stage.
pub fn left_line_unfinished(trace: Trace) -> Bool {
  var left = Set<List<u8>>(), written: Size = 0
  for step in trace.history {
    answer = trace.transcript.output.slice(written, written + step.output) else break
    written += step.output
    if step.cause is not :dose(_) { continue }

    left.extend(words.of(records.unfinished(answer)))
  }

  if left.is_empty() { return false }
  lines = records.split(trace.transcript.input)
  lines.any(line => words.of(line).any(word => left.has(word)))
}
