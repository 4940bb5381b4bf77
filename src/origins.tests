import ./steps { Dose, Step }
import ./transcript { Transcript }

// The stage was fed all of the input, and then wrote all of the output during a pause.
fn trace_of(input: Str, output: Str) -> Trace {
  history: List<Step> = [
    Step { cause: :dose(Dose { records: input.count("\n"), bytes: input.size }) },
    Step { cause: :pause(1s), output: output.size, records: output.count("\n") },
  ]
  Trace { history, transcript: Transcript { input: input.bytes, output: output.bytes } }
}

fn origins_of(input: Str, output: Str) -> List<Size>? { of(trace_of(input, output)) }

const log = "9:00 INFO job 1\n9:00 ERROR job 2\n9:01 INFO job 3\n9:01 ERROR job 4\n".repeat(2)

test "a line is known again when it's cut, dressed up or put in another order" {
  output = each(
    "9:00 ERROR job 2\n9:01 ERROR job 4\n",
    "RROR job 2\nRROR job 4\n",
    "error\nerror\n",
    "Jan 3 [9:00 ERROR job 2]\nJan 3 [9:01 ERROR job 4]\n",
    "2,9:00\n4,9:01\n",
  )
  expect origins_of(log, output.repeat(2)) == [2, 4, 6, 8]
}

test "a heading or a rule goes with the line before it" {
  expect origins_of(log, "alerts\njob 2\n--\njob 4\njob 2\njob 4\n") == [0, 2, 2, 4, 6, 8]
}

test "nothing is placed if the words don't say which lines were kept" {
  expect origins_of(log, each("alert\n", "job\n").repeat(each(1, 4))) is none
  expect origins_of(log.repeat(2), "job 1\njob 2\njob 3\njob 4\n") is none
}

test "lines that are kept by their text are placed exactly, however alike they are" (
  kinds: List<(Bool, Bool)>,
) {
  var input = "", output = "", expected = List<Size>()
  for at, (is_error, is_long) in kinds {
    line = "{if is_error { "ERROR" } else { "INFO" }} disk{if is_long { " is full" } else { "" }}\n"
    input.add(line)
    if is_error {
      output.add(line)
      expected.push(at + 1)
    }
  }

  expect (origins_of(input, output) else []) == expected
}

test "nothing is placed if only the start of the input or the output was kept" {
  output = "job 2\njob 4\n".repeat(2)
  whole = trace_of(log, output)
  expect of(whole) == [2, 4, 6, 8]

  cut = each(
    Transcript { ..whole.transcript, input: log.bytes[..each(0..log.size)] },
    Transcript { ..whole.transcript, output: "job 2\n".bytes },
  )
  expect of(Trace { ..whole, transcript: cut }) is none
}
