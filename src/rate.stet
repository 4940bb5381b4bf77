// How fast a log grows.

pub type Rate { pub readonly lines_per_second: F64 }
  claim 0.0 < @lines_per_second < F64.infinity()

table seconds_in(unit: Str) -> F64? {
  "s" or "sec" or "second" => 1.0
  "m" or "min" or "minute" => 60.0
  "h" or "hour"            => 3600.0
  "d" or "day"             => 86_400.0
  else                     => none
}

pub Rate is Shown {
  fn text(self) -> Text { "{@lines_per_second}/s" }
}

// Reads a rate such as 30/m. A bare number is lines a second.
pub Rate is FromText {
  misfit = "must be a number of lines above zero, as in 5/s, 30/m, 100/h or 900/d"

  fn read(text: Str) -> Rate? {
    (count, unit) = text.cut('/')
    lines_per_second = (try count.to_float()) / (try seconds_in(unit else "s"))
    if 0.0 < lines_per_second < F64.infinity() { Rate { lines_per_second } } else { none }
  }
}

expect Rate.read("30/m") == Rate { lines_per_second: 0.5 }
expect Rate.read("2.5") == Rate { lines_per_second: 2.5 }
expect Rate.read(each("0", "-1/s", "nan", "inf", "1e999", "5/", "5/week", "/s", "")) is none
