// Stages that sleep over each line, one after another.
import ./logs { numbered }
import ./models { Decoration, Model, last_trace, summary_if }

type NapLength = Int where 60 <= it <= 250  // milliseconds, and within the patience
type Place = alone | is_the_filter | behind_filter | behind_buffer
type LogLength = Int where 20 <= it <= 150

fn with_nap(nap: Model, place: Place) -> List<Model> {
  match place {
    :alone => [nap]
    :is_the_filter => [Model { ..nap, keeps_one_in: 4 }]
    :behind_filter => [Model { habit: :at_once, keeps_one_in: 4 }, nap]
    :behind_buffer => [Model { habit: :blocks(1024) }, nap]
  }
}

test "a stage that takes a while over each line is timed at that, however many are waiting" (
  length: NapLength,
  place: Place,
  lines: LogLength,
  has_summary: Bool,
) {
  set_time_limit(120s)
  wait = length * 1ms
  nap = Model { habit: :naps(wait, false), summary: summary_if(has_summary) }
  stages = with_nap(nap, place)
  found = last_trace(stages, numbered(lines)).verdict()
  expect found is :timed(measured) and wait <= measured <= wait + 10ms
}

test "lines that a stage is still working through aren't taken for a buffer's" (
  length: NapLength,
  place: Place,
  lines: LogLength,
  reads_ahead: Bool,
  summary: Decoration,
) {
  set_time_limit(120s)
  stages = with_nap(Model { habit: :naps(length * 1ms, reads_ahead), summary: summary.text }, place)
  expect last_trace(stages, numbered(lines)).verdict() is not :block_buffered
}

test "a buffer behind a slow stage isn't taken for its backlog" (
  length: NapLength,
  place: Place,
  lines: LogLength,
  reads_ahead: Bool,
  is_small: Bool,
) {
  set_time_limit(120s)
  size = if is_small { 90 } else { 1024 }
  stages = with_nap(Model { habit: :naps(length * 1ms, reads_ahead), then_blocks: size }, place)
  trace = last_trace(stages, numbered(lines))

  // A stage that sleeps for longer than the patience between writes is stopped with its lines
  // unseen.
  is_too_slow = length * size / 45 > 300 and trace.ending is :stopped_by_us
  expect trace.verdict() is not :timed(_) | :prompt or is_too_slow
}

test "a slow stage's buffer isn't missed if it takes over a pause to fill, or a pair fills it" {
  (place, size) = each((Place.behind_filter, Size(1024)), (Place.is_the_filter, Size(90)))
  stages = with_nap(Model { habit: :naps(60ms, false), then_blocks: size }, place)
  expect last_trace(stages, numbered(20)).verdict() is not :timed(_) | :prompt
}
