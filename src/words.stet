// The words of a record, by which a line is known again once a stage has cut it or dressed it up.

// These join the parts of a time, an address or a name.
const joiner = ascii_set(":.-")

fn is_separator(byte: u8) -> Bool {
  not (byte.is_letter() or byte.is_digit() or byte >= 128 or joiner.has(byte))
}

pub fn of(bytes: [u8]) -> List<List<u8>> {
  var found = List<List<u8>>()
  for part in bytes.split_where(byte => is_separator(byte)) {
    word = part.trim_chars(joiner)
    if not word.is_empty() { found.push(word.lower_ascii()) }
  }

  found
}

// Whether cutting the bytes here would leave part of a word on each side.
pub fn is_inside_word(bytes: [u8], at: Size) -> Bool {
  bytes.slice(at - 1, at + 1) is some(pair) and not pair.any(byte => is_separator(byte))
}

// How many times each word comes.
pub type Bag { counts: Map<List<u8>, Size> }

pub fn bag(bytes: [u8]) -> Bag {
  var counts = Map<List<u8>, Size>()
  for word in of(bytes) { counts.get_or_insert(word, 0) += 1 }
  Bag { counts }
}

fn Bag.count(self, word: [u8]) -> Size { @counts.get(word) else 0 }

pub fn Bag.without(self, other: Bag) -> Bag {
  var counts = Map<List<u8>, Size>()
  for word, count in @counts {
    if count > other.count(word) { counts[word] = count - other.count(word) }
  }

  Bag { counts }
}

pub fn Bag.shared_with(self, other: Bag) -> Bag { @without(@without(other)) }

pub fn Bag.bytes(self) -> Int { @counts.map((word, count) => word.size * count).sum() }

expect of(`{"at":"10:15:00","ERROR":31} -- checkout: took`).join(" ")
  == "at 10:15:00 error 31 checkout took".bytes
