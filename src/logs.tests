// Samples for the simulated stages.
import ./sample { Sample }

// Each has from 40 to 49 bytes.
pub fn ten_lines(budget: Size) -> Sample {
  Sample { lines: List.filled_by(10, n => concat(["x".repeat(39 + n), "\n"])), budget }
}

// Lines of `width` bytes, each of which ends with its own number.
pub fn numbered(count: Size, width: Size = 45, budget: Size = 4000) -> Sample {
  Sample { lines: List.filled_by(count, n => concat([n.zero_pad(width - 1), "\n"])), budget }
}

// Which lines of a log are errors. Each bunch of them comes after some other lines.
pub type Quiet = Int where 0 <= it <= 400
pub type Errors = Int where 1 <= it <= 80
pub type Bunches = List<(Quiet, Errors)> where 1 <= it.size <= 3

pub fn bunched(bunches: [(Quiet, Errors)], tail: Quiet) -> List<Bool> {
  bunches.flat_map(((quiet, count)) => List.filled(quiet, false) + List.filled(count, true))
    + List.filled(tail, false)
}

pub fn log_line(is_error: Bool, time: Int) -> Text {
  "{if is_error { "E" } else { "I" }}/{time.zero_pad(42)}\n"
}

pub fn log_of(errors: [Bool], budget: Size) -> Sample {
  Sample { lines: List.filled_by(errors.size, at => copy log_line(errors[at], at).bytes), budget }
}

// How many times a sample is fed.
pub type Passes = Int where 1 <= it <= 3
