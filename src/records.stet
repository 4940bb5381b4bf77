// A record is a line, or a string that ends in NUL. The report calls both lines.

fn is_end(byte: u8) -> Bool { byte == '\n' or byte == 0 }

// Where the byte that ends the first record is.
pub fn first_end(bytes: [u8]) -> Size? { bytes.find_where(byte => is_end(byte)) }

pub fn last_end(bytes: [u8]) -> Size? { bytes.find_last_where(byte => is_end(byte)) }

// How many records end in these bytes.
pub fn count(bytes: [u8]) -> Size { bytes.count(byte => is_end(byte)) }

pub fn is_one(bytes: [u8]) -> Bool { first_end(bytes) is some(end) and end == bytes.size - 1 }

// Whether the bytes stop partway through a record.
pub fn is_cut(bytes: [u8]) -> Bool { bytes.last() is some(byte) and not is_end(byte) }

// The text of each record, without its end. The last part is whatever follows the last end.
pub fn split(bytes: [u8]) -> List<[u8]> { bytes.split_where(byte => is_end(byte)) }

// What follows the last whole record.
pub fn unfinished(bytes: [u8]) -> [u8] { bytes[(last_end(bytes).map(end => end + 1) else 0)..] }

// The last record, with its end if it has one.
pub fn last(bytes: [u8]) -> [u8] {
  bytes.last_items(unfinished(bytes.first_items(max(bytes.size - 1, 0))).size + 1)
}

// How many times each record comes, apart from empty ones.
pub fn copies(bytes: [u8]) -> Map<List<u8>, Size> {
  claim if bytes.is_empty() { result.is_empty() }

  var counts = Map<List<u8>, Size>()
  for record in split(bytes) {
    if not record.is_empty() { counts.get_or_insert(record, 0) += 1 }
  }

  counts
}
