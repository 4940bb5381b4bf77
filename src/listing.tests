import ./histories { close, pause, silence, spaced }

test "silent steps are counted in the row that follows them" {
  expect render(spaced([4096]) + silence(2) + pause(1s, 200) + close(0)) == """
    after  lines fed  bytes read  bytes written   writes  output
    dose          82       4,100          4,096        1   4,096
    pause          4     unknown        unknown  unknown     200
    close          0     unknown        unknown  unknown       0

    """
}
