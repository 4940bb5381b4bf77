import ./histories { close, dose, pause }

test "progress counts the records that were fed and written by the end of each step" {
  reply = Step { ..dose(100)[0], records: 2 }
  history = dose(0) + [reply] + pause(1s, 0) + [Step { ..close(50)[0], records: 1 }]
  expect progress(history).map(each => (each.fed, each.written)) == [(2, 0), (4, 2), (4, 2), (4, 3)]
}
