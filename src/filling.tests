// A buffer's wait, against what a live log sees.
import ./live { Layout, accuracy, buffered_filter, estimates, longest_real_wait, stages_of }
import ./logs { Bunches, Passes, Quiet, bunched, log_line, log_of }
import ./models { Model, buffer, filter }
import ./sample { Line, Sample }

test "the estimate is never well short of a live log, wherever the buffer is" (
  bunches: Bunches,
  tail: Quiet,
  layout: Layout,
  passes: Passes?,
) {
  set_time_limit(120s)
  errors = bunched(bunches, tail)
  budget = (passes else 30) * errors.size
  if accuracy(stages_of(layout), errors, budget) is some(share) { expect share >= 0.75 }
}

test "one incident's estimate is close, wherever it is in the sample" {
  before = each(0, 200, 400)
  layout = each(Layout.alone, Layout.middle, Layout.last)
  errors = bunched([(before, 80), (0, 80)], 400 - before)
  budget = each(1, 30) * errors.size
  expect accuracy(stages_of(layout), errors, budget) is some(share) and 0.9 <= share <= 1.15
}

test "a buffer that takes several passes to fill waits through the lull of each" {
  errors = bunched([(0, 8)], 33)
  expect accuracy(stages_of(:middle), errors, 3 * errors.size) is some(share) and share >= 0.95
}

test "a filter's own buffer waits through the lulls between its errors" {
  errors = bunched([(0, 3), (29, 7)], 0)
  expect accuracy(stages_of(:alone), errors, 3 * errors.size) is some(share) and share >= 0.95
}

test "a buffer that's emptied often waits through each lull that a filling can span" {
  (stages, errors): (List<Model>, List<Bool>) = each(
    ([Model { ..filter, then_blocks: 1024, heartbeat: 200ms }], bunched([(1, 16), (26, 50)], 23)),
    ([Model { ..filter, habit: :blocks(295) }], bunched([(7, 1), (11, 5)], 346)),
    ([filter, Model { habit: :blocks(205) }], bunched([(54, 3), (392, 1)], 120)),
  )
  found = estimates(stages, "1/s", log_of(errors, 30 * errors.size))[stages.size - 1]
  untimed = stages.map(stage => Model { ..stage, heartbeat: none })
  real = F64(longest_real_wait(untimed, errors, 30 * errors.size))
  expect found is :up_to(seconds) and seconds >= 0.95 * real
}

test "a bunch that nearly fills a buffer is fed until one filling spans two lulls" {
  errors = each(bunched([(0, 5), (31, 6)], 0), bunched([(100, 22)], 300))
  share = accuracy(stages_of(:alone), errors, 100 * errors.size)
  expect share is some(known) and 0.95 <= known <= 1.05
}

test "what's left at the close waits through the start of the next pass" {
  errors =
    each(bunched([(0, 23), (11, 1)], 0), bunched([(37, 36)], 21), bunched([(26, 58), (22, 11)], 0))
  expect accuracy(stages_of(:alone), errors, errors.size) is some(share) and share >= 0.95
}

test "the end of a sample that's fed only once isn't taken for a lull" {
  errors = List.filled_by(4000, at => at % 10 == 9)
  stages: List<Model> = [Model { ..buffered_filter, habit: :blocks(4096) }, buffer]
  lines: List<Line> = errors.map(is_error => copy log_line(is_error, 0).bytes)
  found = estimates(stages, "1/s", Sample { lines, budget: 4000 })[1]
  expect found is :up_to(seconds) and 220.0 <= seconds <= 290.0
}
