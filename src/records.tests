test "a record ends at a line break or a NUL" {
  expect count("a\nb\0c") == 2
  expect split("a\nb\0c").join("|") == "a|b|c".bytes
  expect first_end("a\0b\nc") == 1 and last_end("a\nb\0c") == 3
  expect is_one(each("a\n", "a\0", "\n")) and not is_one(each("", "a", "a\nb\n"))
}

test "what follows the last end is an unfinished record" {
  expect is_cut("a\nb") and unfinished("a\nb") == "b".bytes
  whole = each("", "a\n", "a\0")
  expect not is_cut(whole) and unfinished(whole).is_empty()
}

test "the last record is found, whether or not it has an end" {
  before = each("", "a\n", "a\0\n")
  record = each("bc", "bc\n", "\0")
  expect last(before + record) == record.bytes
  expect last("").is_empty()
}
