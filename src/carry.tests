// Stages that have two buffers in a row.
import ./live { Spacing, accuracy }
import ./logs { Bunches, Quiet, bunched }
import ./models { Habit, Model, filter, for_errors, summary_if }

type BufferSize = Int where 500 <= it <= 2000
type Incidents = steady(Spacing) | bunches(Bunches, Quiet)
type Front = input | output | whole_lines

test "a line waits for each of two buffers in one stage" (
  front: Front,
  first: BufferSize,
  second: BufferSize,
  is_the_filter: Bool,
  has_summary: Bool,
  errors: Incidents,
) {
  set_time_limit(120s)
  habit: Habit = match front {
    :input => :reads_blocks(first)
    :output => :blocks(first)
    :whole_lines => :whole_lines(first)
  }

  both = Model { habit, then_blocks: second, summary: summary_if(has_summary) }
  stages = for_errors(both, is_the_filter)
  log = match errors {
    :steady(spacing) => List.filled_by(400, at => at % spacing == 0)
    :bunches(bunches, tail) => bunched(bunches, tail)
  }

  if accuracy(stages, log, 30 * log.size) is some(share) { expect share >= 0.75 }
}

test "a line that outlasts a flush is found, though few flushes have one that waits long" {
  (habit, second, errors) = each(
    (Habit.blocks(580), 1142, bunched([(164, 32)], 50)),
    (Habit.whole_lines(500), 501, bunched([(27, 71), (51, 1)], 27)),
  )
  stage = Model { ..filter, habit, then_blocks: second }
  expect accuracy([stage], errors, 30 * errors.size) is some(share) and share >= 0.95
}
