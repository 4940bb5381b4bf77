// A process's input and output counters, as Linux keeps them in /proc/PID/io.

// These count all of a process's descriptors, and those of the children that it has waited for.
pub data Counters {
  read: Size = 0,     // bytes
  written: Size = 0,  // bytes
  writes: Size = 0,   // system calls
}

// Reads a number from a file in /proc that has a line for each.
pub fn field(file: Str, name: Str, radix: Int = 10) -> Size? {
  line = try file.lines().first_where(line => line.starts_with(name))
  Size.of(try line[name.size..].trim().parse_digits(radix))
}

pub fn parse(file: Str) -> Counters? {
  Counters {
    read: try field(file, "rchar:"),
    written: try field(file, "wchar:"),
    writes: try field(file, "syscw:"),
  }
}

pub fn Counters.plus(self, other: Counters) -> Counters {
  claim result.read == @read + other.read and result.written == @written + other.written

  Counters {
    read: @read + other.read,
    written: @written + other.written,
    writes: @writes + other.writes,
  }
}

// Returns none if a counter has gone down. That happens to a stage's sum when one of its processes
// is orphaned and takes its counts along, and then the true difference can't be known.
pub fn Counters.since(self, before: Counters) -> Counters? {
  claim (result is none)
    == (@read < before.read or @written < before.written or @writes < before.writes)
  claim if result is some(step) {
    before.read + step.read == @read
      and before.written + step.written == @written
      and before.writes + step.writes == @writes
  }

  Counters {
    read: try Size.of(@read - before.read),
    written: try Size.of(@written - before.written),
    writes: try Size.of(@writes - before.writes),
  }
}

// These two are for readings that may have failed. One unknown makes the answer unknown.
pub fn sum(first: Counters?, second: Counters?) -> Counters? { (try first).plus(try second) }

pub fn difference(before: Counters?, after: Counters?) -> Counters? {
  (try after).since(try before)
}
