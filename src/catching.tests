// Which stages are caught keeping lines back, and which are never blamed.
import ./logs { numbered }
import ./models { Decoration, Habit, Model, Scarcity, last_trace, verdict_of, verdicts_of }

test "a filter that keeps few lines, all alike, is prompt" {
  expect verdicts_of([Model { habit: :at_once, keeps_one_in: each(10, 100, 3000) }]) == [:prompt]
}

test "a stage that writes at once is never buffered, whatever it prints" (
  before: Decoration,
  after: Decoration,
  summary: Decoration,
  keeps_one_in: Scarcity,
) {
  set_time_limit(120s)
  around = (before.text, after.text)
  stage = Model { habit: :at_once, keeps_one_in, around, summary: summary.text }
  found = verdict_of(stage, numbered(100, budget: 400))
  is_slight = [before, after, summary].all(each => each.text.size < 10)
  expect found is :prompt or (found is :unjudged(_) and not is_slight)
}

test "long replies that happen to follow the pauses aren't a timer" {
  around = (Decoration.rule.text, Decoration.page.text)
  summary = Decoration.listing.text
  stage = Model { habit: :at_once, keeps_one_in: 7, around, summary }
  expect verdict_of(stage, numbered(100, budget: 400)) == :unjudged(:bursts)
}

type Hoard = input | output | whole_lines | last_line
type Width = Int where 4 <= it <= 44

// Each of these keeps a line back for at least 15 later ones, and flushes within the budget.
fn hoarder(hoard: Hoard, keeps_one_in: Scarcity, width: Width) -> Model {
  size = max(4 * width, 30 * width / keeps_one_in)
  model = Model { habit: :at_once, keeps_one_in: keeps_one_in + 5, prints_last: width }
  match hoard {
    :input => Model { ..model, habit: :reads_blocks(4096), keeps_one_in }
    :output => Model { ..model, habit: :blocks(size) }
    :whole_lines => Model { ..model, habit: :whole_lines(size) }
    :last_line => Model { ..model, habit: :one_behind, keeps_one_in: keeps_one_in + 14 }
  }
}

test "a stage that keeps lines back is buffered, however little it writes" (
  hoard: Hoard,
  keeps_one_in: Scarcity,
  width: Width,
) {
  stage = hoarder(hoard, keeps_one_in, width)
  expect verdict_of(stage, numbered(500)) == :block_buffered
}

test "a buffer is found even if each line fills it, or nearly" {
  width = each(400, 1000, 3000, 10_000)
  around = each(("", ""), ("\u{1b}[31m", "\u{1b}[0m"))
  stage = Model { habit: :blocks(4096), around }
  expect verdict_of(stage, numbered(50, width)) == :block_buffered
}

type LongBatch = Int where 10 <= it <= 30

test "a stage that joins its lines in batches is buffered, however short they are" (
  lines: LongBatch,
  keeps_one_in: Scarcity,
  width: Width,
  is_behind_filter: Bool,
) {
  habit = Habit.joins(lines, each(u8(' '), u8(',')))
  cutter = Model { habit: :at_once, keeps_one_in: keeps_one_in + 4, prints_last: width }
  stages: List<Model> = if is_behind_filter {
    [cutter, Model { habit }]
  } else {
    [Model { ..cutter, habit }]
  }

  expect last_trace(stages, numbered(500, budget: 8000)).verdict() == :block_buffered
}
