import ./steps { Dose, Step }
import ./transcript { Transcript }

// Each pair is a dose, and what the stage wrote in reply.
fn trace_of(replies: [(Text, Text)], at_close: Str = "") -> Trace {
  doses = replies.map(((dose, reply)) => {
    Step { cause: :dose(Dose { records: dose.count("\n"), bytes: dose.size }), output: reply.size }
  })

  transcript = Transcript {
    input: replies.map(((dose, _)) => dose).join("").bytes,
    output: concat([replies.map(((_, reply)) => reply).join(""), at_close]),
  }

  Trace { history: doses + [Step { cause: :close, output: at_close.size }], transcript }
}

fn is_late(replies: [(Text, Text)], at_close: Str = "") -> Bool {
  wrote_after_later_input(trace_of(replies, at_close))
}

test "a line of an earlier dose is late, unless the latest dose had as many copies" {
  expect is_late([("a\n", ""), ("b\n", "a\n")])
  expect is_late([("a\n", ""), ("a\n", "a\na\n")])
  expect is_late([("a\0", ""), ("b\0", "")], at_close: "a\0")
  expect not is_late([("a\n", ""), ("a\n", "a\n")])
  expect not is_late([("a\n", "a\na\n")])
  expect not is_late([("a\n", "a\n"), ("b\n", "")], at_close: "b\n")
}

test "a line that's reworded or empty isn't known again" {
  expect not is_late([("a\n", ""), ("b\n", "1 a\n")])
  expect not is_late([("\n", "\n"), ("b\n", "b\n\n")])
}

test "a line is late if some of its text is, and not just its line break" {
  expect is_late([("ab\n", "a"), ("c\n", "b\n")])
  expect not is_late([("a\n", "\na"), ("b\n", "\nb"), ("c\n", "\nc")])
}

test "only as much is compared as the transcript kept" {
  var trace = trace_of([("a\n", "a\n"), ("ab\n", "ab\n")])
  if each(true, false) {
    trace.transcript.input.truncate(3)
  } else {
    trace.transcript.output.truncate(3)
  }

  expect not wrote_after_later_input(trace)
}

type Letter = a | b | c

fn text_of(letters: [Letter]) -> Text { letters.map(letter => "{letter.name}\n").join("") }

test "the doubt on later input follows its rule on any doses and replies" (
  run: List<(List<Letter>, List<Letter>)>,
) {
  var is_in_doubt = false
  for at, (dose, reply) in run {
    for line in reply {
      was_fed = run[..at].any(((earlier, _)) => earlier.has(line))
      has_more = reply.count(other => other == line) > dose.count(other => other == line)
      if was_fed and has_more { is_in_doubt = true }
    }
  }

  expect is_late(run.map(((dose, reply)) => (text_of(dose), text_of(reply)))) == is_in_doubt
}

test "a line is unfinished if words of the input follow the last line break of an answer" {
  reply = each("\ndisk full", "disk full\nDISK", "[full]")
  expect left_line_unfinished(trace_of([("disk full\n", reply), ("ok\n", "\n")]))
}

test "a decoration isn't an unfinished line, and nor is what comes at the close" {
  reply = each("", "disk full\n", "disk full\0", "disk full\n\u{1b}[0m", "disk full\nmore> ")
  expect not left_line_unfinished(trace_of([("disk full\n", reply)], at_close: "full"))
}
