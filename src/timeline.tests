import ./steps { Dose }

test "the longest time for some records is found wherever it is, even round the sample's end" {
  arrivals = Timeline { times: [0, 30, 31, 32, 50, 51] }
  expect arrivals.longest(2, 1, 5) == 19
  expect arrivals.longest(9, 1, 4) == 20  // There aren't that many.
  expect arrivals.longest_anywhere(2, sample_lines: 100) == 80
}

test "a timer's lines that can't be placed may be out by its longest time between writes" {
  history = [Size(10), 70, 20].flat_map(records => [
    Step { cause: :dose(Dose { records, bytes: 10 * records }) },
    Step { cause: :pause(1s), output: 6, records: 1 },
  ])

  expect of_log(100).through(Trace { history, records_out: 3 }, 3).uncertainty == 70
}
