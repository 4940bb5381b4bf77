// Stages that print a line by the clock, and keep the log's lines in a buffer.
import ./logs { numbered }
import ./models { Model, verdict_of }

test "a buffer beside a heartbeat isn't timed, however little is left in it at the close" {
  stage = Model { habit: :blocks(1024), heartbeat: 200ms, work: 1ms }
  expect verdict_of(stage, numbered(500, budget: each(92..96))) == :block_buffered
}
