// Each record is 10 bytes and is a dose of its own, and each 400th brings a write.
import ./closing { Closing }
import ./steps { Dose, Step }
import ./transcript { Transcript }

fn steady(records: Size) -> List<Step> {
  List.filled_by(records, at => {
    Step {
      cause: :dose(Dose { records: 1, bytes: 10 }),
      output: if at % 400 == 399 { 10 } else { 0 },
    }
  })
}

// The block that's found for a stage whose input block is 50 records, if closing it also brings a
// line out while it has been fed from `held_from` to `held_to` records.
fn block_found(held_from: Size, held_to: Size) -> Size? {
  trace = Trace {
    history: steady(1600),
    transcript: Transcript { input: List.filled(16_000, u8(0)) },
  }

  measure(trace, writes.of(trace), 1, (from, to) => {
    is_held = from == 0 and held_from <= to < held_to
    history = List.filled_by(to - from, at => {
      is_write = at == 49 and to - from > 50 and from % 400 < 380
      Step { cause: :dose(Dose { records: 1, bytes: 10 }), output: if is_write { 10 } else { 0 } }
    })

    Outcome { history, closing: Closing { size: if is_held { 10 } else { 0 } } }
  })
}

test "an input block isn't the wait if a line was held earlier in a long silence" {
  expect block_found(0, 0) == 50
  expect block_found(450, 550) is none

  silence = each(400, 800, 1200)
  expect block_found(silence + 300, silence + 400) is none
}
