// A copy of a stage's streams, from which it can be fed again.
import ./inbox { Inbox }
import ./probe { Settings }

// The start of what went into a stage, and of what came out from its first dose on.
pub data Transcript { input: List<u8> = [], output: List<u8> = [] }

// The input from one record to another.
pub fn Transcript.stretch(self, from: Size, to: Size) -> List<u8> {
  require from <= to

  var input = Inbox.new()
  input.add(@input)
  input.close()
  _ = input.take_dose(from)
  input.take_dose(to - from).1
}

// Adds as much as fits to a copy of a stream.
pub fn keep_start(edit kept: List<u8>, bytes: [u8], settings: Settings) {
  kept.extend(bytes.first_items(settings.most_bytes - kept.size))
}
