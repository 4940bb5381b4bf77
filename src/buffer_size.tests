import ./histories { close, dose, pause, spaced }

test "two flushes aren't enough, and three are" {
  expect agreement([]) is none
  expect agreement([4096, 4096]) is none
  expect agreement([4096, 4096, 4096]) == Agreement { low: 4096, high: 4096, count: 3 }
}

test "flushes of whole lines agree on a range" {
  expect agreement([8190, 8121, 8160]) == Agreement { low: 8121, high: 8190, count: 3 }
}

test "an odd flush is outvoted, but three among many aren't a size" {
  expect agreement([40, 4096, 4096, 4096]) == Agreement { low: 4096, high: 4096, count: 3 }
  expect agreement([1000, 2000, 4096, 4096, 4096, 7000, 9000]) is none
}

test "only single writes during a dose are flushes" {
  history = spaced([4096]) + dose(8192, writes: 2) + pause(1s, 70) + close(900)
  expect flushes(history) == [4096]
}

test "an input block that had one line to keep isn't a flush of that size" {
  expect flushes([Step { ..dose(48)[0], records: 1 }] + dose(96, writes: 2)).is_empty()
}
