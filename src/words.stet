// The words of a record, by which a line is known again once a stage has cut it or dressed it up.

// These join the parts of a time, an address or a name.
const joiner = ascii_set(":.-")

fn is_separator(byte: u8) -> Bool {
  not (byte.is_letter() or byte.is_digit() or byte >= 128 or joiner.has(byte))
}

pub fn of(bytes: [u8]) -> List<List<u8>> {
  var found = List<List<u8>>()
  for part in bytes.split_where(byte => is_separator(byte)) {
    word = part.trim_chars(joiner)
    if not word.is_empty() { found.push(word.lower_ascii()) }
  }

  found
}

expect of(`{"at":"10:15:00","ERROR":31} -- checkout: took`).join(" ")
  == "at 10:15:00 error 31 checkout took".bytes
