fn next_dose(edit inbox: Inbox, most_records: Size) -> (Size, Text) {
  (dose, bytes) = inbox.take_dose(most_records)
  (dose.records, bytes.utf8_lossy())
}

test "a record that a flush cut in two waits for its other half" {
  var inbox = Inbox.new()
  inbox.add("a\nb\nc\nur")
  expect next_dose(edit inbox, 2) == (2, "a\nb\n")
  expect next_dose(edit inbox, 2) == (1, "c\n")
  expect not inbox.has_record() and not inbox.is_exhausted()

  inbox.add("gent\n")
  expect next_dose(edit inbox, 2) == (1, "urgent\n")
}

test "NUL ends a record, and so does the end of the stream" {
  var inbox = Inbox.new()
  inbox.add("a\0b")
  expect next_dose(edit inbox, 5) == (1, "a\0")

  inbox.close()
  expect next_dose(edit inbox, 5) == (1, "b")
  expect inbox.is_exhausted()
}
