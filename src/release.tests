// Stages that hold only a few lines.
import ./live { estimates, longest_real_wait }
import ./logs { Bunches, Quiet, bunched, log_line, log_of }
import ./models { Habit, Model, for_errors, summary_if }

type FewLines = Int where 2 <= it <= 9
type Keeping = last_line | joined | whole_lines | output | input

fn keeping(way: Keeping, lines: FewLines) -> Model {
  size = lines * log_line(true, 0).size
  habit: Habit = match way {
    :last_line => :one_behind
    :joined => :joins(lines, ' ')
    :whole_lines => :whole_lines(size)
    :output => :blocks(size - 20)
    :input => :reads_blocks(size)
  }

  Model { habit }
}

test "a stage that keeps even one line back isn't given a short wait" (
  way: Keeping,
  lines: FewLines,
  has_summary: Bool,
  is_the_filter: Bool,
  bunches: Bunches,
  tail: Quiet,
) {
  set_time_limit(120s)
  keeper = Model { ..keeping(way, lines), summary: summary_if(has_summary) }
  stages = for_errors(keeper, is_the_filter)
  errors = bunched(bunches, tail)
  found = estimates(stages, "1/s", log_of(errors, 30 * errors.size))[stages.size - 1]
  real = F64(longest_real_wait(stages, errors, 30 * errors.size))

  // If each dose ends with the same error, that can't be told from a summary, so it gets no figure.
  if found is :unknown and errors.count(is_error => is_error) <= 5 { return }

  // A filter may have had nothing in hand at the writes that were checked, as README.md says.
  if found == :up_to(0.0) and is_the_filter and way is not :last_line { return }
  expect found is :up_to(seconds) and seconds >= 0.75 * real
}
