fn closing(text: Str) -> Closing { Closing { size: text.size, bytes: text.bytes } }

fn held(early: Str, late: Str, after: Str, write: Str, input: Str = "") -> Int {
  closings = Closings { early: closing(early), late: closing(late), after: closing(after) }
  closings.held(write.bytes, input.bytes)
}

test "lines that the close brings out early were held" {
  expect held("", "a\nb\n", "", write: "a\nb\nc\n") == 4
  expect held("done\n", "a\nb\ndone\n", "done\n", write: "a\nb\nc\n") == 4
  expect held("a\n", "a\n", "b\n", write: "a\n") == 2      // It runs a line behind.
  expect held("", "9:01 a\n", "", write: "9:00 a\n") == 7  // It adds the time.
}

test "a summary isn't held output" {
  expect held("--\n", "--\n", "--\n", write: "--\na\n") == 0
  expect held("0.5\n", "0.476190476190476\n", "0.5\n", write: "a\n") == 0
  expect held("last: a\n", "last: {"b".repeat(200)}\n", "last: c\n", write: "a\n") == 0
  expect held("a\n", "a\n", "a\na\n", write: "a\n") == 0  // It lists what it kept.
  expect held("", "seen\n".repeat(50), "seen\n".repeat(60), write: "a\n") == 0
}

test "lines that are joined into one were held, if there are several and they're written later" {
  input = "job a\njob b\njob c\n"
  expect held("[a]\n", "[a,b,c]\n", "[e]\n", write: "[a,b,c,d]\n", input: input) == 4

  // It discarded them.
  expect held("[a]\n", "[a,b,c]\n", "[e]\n", write: "job d\n", input: input) == 0

  // It quotes one.
  expect held("a\n", "job c\n", "e\n", write: "job c failed\n", input: input) == 0
}

test "a summary that's longer for a while isn't held output, though it gains lines or quotes some" {
  expect held("a\n", "a\nb: 0.476190476\n", "a\nb: 0.5\n", write: "c\n") == 0

  // Most of what it gained is never written.
  input = "job a\njob b\n"
  expect held("-\n", "skipped between a b\n", "-\n", write: "a b\n", input: input) == 0
}

fn begins(late: Str, write: Str, after: Str = "job 30\n", before: Str = "job 11\n") -> Bool {
  closings = Closings { early: closing(after), late: closing(late), after: closing(after) }
  closings.begins(write.bytes, before.bytes, "job 11\njob 12\njob 13\n")
}

test "one line was held if the next write begins with it" {
  expect begins(each("job 12\n", "job 12\ndone\n"), write: "job 12\njob 13\n")
  expect begins(each("job 12\n", "job 12\t\n"), write: "job 12\tjob 13\n")  // It joins them.
  expect begins("2\n", write: "2\njob 13\n", before: "job 1")               // It's the end of one.
}

test "a note or a summary isn't a held line, though the next write begins much the same" {
  expect not begins("12 skipped\n", write: "12 skipped\njob 14\n")
  expect not begins("12\n", write: "12\njob 14\n")
  expect not begins("job 11\n", write: each("job 11\n", "job 12\n"))  // It repeats its last line.
  expect not begins("job 12\n", write: "job 123\n")
  expect not begins("job 12\n1\n", write: "job 12\n", after: "job 12\n2\n")
}
