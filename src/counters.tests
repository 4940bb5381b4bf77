test "the three counters are read from among the others" {
  file = "rchar: 6976\nwchar: 9007199254740993\nsyscr: 10\nsyscw: 2\nread_bytes: 4096\n"
  expect parse(file) == Counters { read: 6976, written: 9_007_199_254_740_993, writes: 2 }
}

test "a file that lacks a counter, or has a bad one, is refused" {
  expect parse(each("", "rchar: 1\nwchar: 2\n", "rchar: -1\nwchar: 2\nsyscw: 1\n")) is none
}

test "a difference is exact, or there is none" {
  before = Counters { read: 100, written: 4096, writes: 1 }
  after = Counters { read: 181, written: 8192, writes: 2 }
  expect after.since(before) == Counters { read: 81, written: 4096, writes: 1 }
  expect before.since(after) is none
}
