import ./histories { close, dose, pause, silence, spaced }

fn judged(history: [Step]) -> Verdict { judge(history, true, :nothing) }

fn judged_if_caught(history: [Step]) -> Verdict { judge(history, true, :held) }

test "a stage with no input is unjudged, whatever it prints" {
  expect judged([]) == :unjudged(:no_input)
  expect judged(pause(1s, 80) + pause(1s, 80) + close(4096)) == :unjudged(:no_input)
  expect judge(silence(1) + close(4096), false, :nothing) == :unjudged(:never_read)
}

test "a stage that replies to each dose is prompt, even if it expands its input" {
  expect judged(dose(100) + dose(100) + close(0)) == :prompt
  expect judged(dose(900) + dose(900) + close(0)) == :prompt
}

test "a filter isn't called buffered for its silence" {
  expect judged(silence(500) + close(0)) == :unjudged(:silent)
  expect judged(spaced([50, 50, 50, 50]) + close(0)) == :prompt
  expect judged(spaced([50, 50, 50, 50]) + close(12)) == :prompt  // It ends with a summary.
  expect judged(spaced([900, 900, 900]) + close(0)) == :unjudged(:bursts)  // It prints context.
}

test "bursts are a buffer once the stage is caught holding output" {
  history = each(
    spaced([4096]) + silence(3) + close(300),
    spaced([4096, 4096], cuts_a_record: true) + close(0),
    dose(50) + spaced([4096]) + close(20),  // It has a heading.
  )
  expect judged_if_caught(history) == :block_buffered
  expect judged(history) == :unjudged(:bursts)
}

test "a reply is prompt even if it ends inside a line" {
  expect judged(spaced([57, 57, 57], cuts_a_record: true) + close(each(0, 12))) == :prompt
}

test "output in repeated pauses is a timer" {
  history = silence(3) + pause(300ms, 300) + silence(3) + pause(1s, 300)
  expect judged(history + spaced([4096]) + pause(1001ms, 300) + close(0)) == :timed(1s)
  expect judged(silence(3) + pause(1s, 300) + close(0)) == :unjudged(:late_once)
}

test "a heartbeat doesn't hide what else a stage does" {
  beats = pause(1s, 5) + pause(1s, 5)
  expect judged(dose(100) + beats + close(0)) == :prompt
  expect judged_if_caught(spaced([4096, 4096]) + beats + close(each(20, 2000))) == :block_buffered
}

test "output that waits for the close is held" {
  expect judged(silence(500) + close(each(4, 50_000))) == :holding_everything
  expect judged(dose(50) + silence(500) + close(50_000)) == :holding_everything
  expect judged(silence(20) + dose(100) + dose(100) + close(each(2000, 50_000)))
    == :unjudged(:mixed)
}

test "pauses that catch a timer partway through don't shorten it" {
  waits = [200ms, 700ms, 701ms, 90ms, 426ms, 310ms]
  expect judged(waits.flat_map(wait => silence(3) + pause(wait, 300)) + close(0)) == :timed(700ms)
}

test "lines that a pause let go are neither prompt nor buffered" {
  history = spaced(each([50, 50, 50], [4096, 4096, 4096])) + close(0)
  expect judge(history, true, :released) == :unjudged(:untimed)
}

test "output in repeated pauses isn't a timer's wait if some lines outlasted a pause" {
  history = silence(3) + pause(1s, 300) + silence(3) + pause(1s, 300) + close(0)
  expect judge(history, true, :lingered) == :unjudged(:lingered)
}
