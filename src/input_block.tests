// Each record is 10 bytes and is a dose of its own, and each 400th brings a write.
import ./closing { Closing }
import ./live { accuracy, is_well_short, reading_filter, stages_of }
import ./logs { Errors, Quiet, bunched, log_line }
import ./models { Model }
import ./steps { Dose, Step }
import ./transcript { Transcript }

fn steady(records: Size) -> List<Step> {
  List.filled_by(records, at => {
    Step {
      cause: :dose(Dose { records: 1, bytes: 10 }),
      output: if at % 400 == 399 { 10 } else { 0 },
    }
  })
}

// The block that's found for a stage whose input block is 50 records, if closing it also brings a
// line out while it has been fed from `held_from` to `held_to` records.
fn block_found(held_from: Size, held_to: Size) -> Size? {
  trace = Trace {
    history: steady(1600),
    transcript: Transcript { input: List.filled(16_000, u8(0)) },
  }

  measure(trace, writes.of(trace), 1, (from, to) => {
    is_held = from == 0 and held_from <= to < held_to
    history = List.filled_by(to - from, at => {
      is_write = at == 49 and to - from > 50 and from % 400 < 380
      Step { cause: :dose(Dose { records: 1, bytes: 10 }), output: if is_write { 10 } else { 0 } }
    })

    Outcome { history, closing: Closing { size: if is_held { 10 } else { 0 } } }
  })
}

test "an input block isn't the wait if a line was held earlier in a long silence" {
  expect block_found(0, 0) == 50
  expect block_found(450, 550) is none

  silence = each(400, 800, 1200)
  expect block_found(silence + 300, silence + 400) is none
}

test "a line in an input buffer waits for that to fill, and not for the next error" {
  errors = bunched([(300, each(1, 80))], 400)
  share = accuracy(stages_of(:input), errors, 30 * errors.size)
  expect share is some(known) and 1.0 <= known <= 1.2
}

test "a few old lines in a write of newer ones are enough to be caught" {
  errors = bunched([(400, 2), (4, 4)], 4)
  expect accuracy(stages_of(:input), errors, 30 * errors.size) is some(share) and share >= 1.0
}

test "an input buffer is caught although most of its errors come just before a block ends" {
  errors = bunched([(361, 2), (47, 10), (128, 2)], 255)
  expect accuracy(stages_of(:input), errors, 30 * errors.size) is some(share) and share >= 1.0
}

test "an input buffer's block is found where only a few blocks have no error" {
  errors = bunched([(10, 1), (30, 1), (75, 1), (20, 1), (40, 1)], 9)
  share = accuracy(stages_of(:input), errors, 30 * errors.size)
  expect share is some(known) and 1.0 <= known <= 1.2
}

test "a block of two lines is found, though they're alike and each dose leaves one" {
  share = accuracy([Model { habit: :reads_blocks(2 * log_line(true, 0).size) }], [true], 30)
  expect share is some(known) and known >= 1.0
}

test "an error that comes just before its input block ends doesn't stand for every error" {
  errors = bunched([(356, 1)], 12)
  share = accuracy(stages_of(:input), errors, each(1, 10) * errors.size)
  expect share is some(known) and known >= 0.95
}

test "an input block isn't the wait of a stage that was left with an older line" {
  stage = Model { ..reading_filter, then_blocks: 90 }
  errors = each(
    bunched([(211, 30), (377, 32), (384, 39)], 167),
    bunched([(118, 40), (201, 50), (151, 19)], 260),
  )
  expect not is_well_short(stage, errors, passes: 1)
}

type TinyBatch = Int where 2 <= it <= 4
type Batches = List<(Quiet, TinyBatch)> where 4 <= it.size <= 6

test "an input block isn't the wait of a stage that also writes in batches" (
  batch: TinyBatch,
  whole: Batches,
  lull: Quiet,
) {
  set_time_limit(120s)

  // Each bunch is whole batches, apart from one that's split by a lull.
  bunches = whole.map(((quiet, count)) => (Quiet(400 - quiet / 20), Errors(count * batch)))
  errors = bunched(bunches, 0) + bunched([(100, 1), (150 + lull / 4, batch - 1)], 0)
  stage = Model { ..reading_filter, then_blocks: batch * log_line(true, 0).size }
  expect accuracy([stage], errors, 10 * errors.size) is some(share) and share >= 0.75
}
