// The bytes that wait at a joint of the pipeline, to be given out a few records at a time.
import ./records
import ./steps { Dose }

pub type Inbox {
  bytes: List<u8> = [],
  given: Size = 0,  // The bytes before this have been given out.
  whole: Size = 0,  // The bytes from here on are a record that's still arriving.
  pub readonly is_closed: Bool = false,
}
  claim @given <= @whole <= @bytes.size

pub fn Inbox.new() -> Inbox { Inbox {} }

pub fn Inbox.waiting(self) -> [u8] { @bytes[@given..] }

pub fn Inbox.has_record(self) -> Bool { @given < @whole }

pub fn Inbox.is_exhausted(self) -> Bool { @is_closed and not @has_record() }

pub fn Inbox.add(edit self, bytes: [u8]) {
  require not @is_closed
  claim @waiting() == (old self).waiting() + bytes

  if @given > @bytes.size / 2 {
    @bytes.remove_range(0, @given)
    @whole -= @given
    @given = 0
  }

  if records.last_end(bytes) is some(last) { @whole = @bytes.size + last + 1 }

  @bytes.extend(bytes)
}

// Nothing more will arrive, so an unfinished record can be given out too.
pub fn Inbox.close(edit self) {
  claim @waiting() == (old self).waiting()
  claim @is_exhausted() == @waiting().is_empty()

  @is_closed = true
  @whole = @bytes.size
}

pub fn Inbox.take_dose(edit self, most_records: Size) -> (Dose, List<u8>) {
  // No byte is lost, repeated or moved, and the dose is measured exactly.
  claim result.1 + @waiting() == (old self).waiting()
  claim result.0.bytes == result.1.size and result.0.records <= most_records
  claim if (old self).has_record() and most_records > 0 { result.1.size > 0 }

  start = @given
  var end = start, count: Size = 0
  while count < most_records and end < @whole {
    length = records.first_end(@bytes[end..@whole])
    end = if length is some(found) { end + found + 1 } else { @whole }
    count += 1
  }

  @given = end
  (Dose { records: count, bytes: end - start }, copy @bytes[start..end])
}
