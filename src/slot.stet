// A place in the pipeline, whose stage is running or else was skipped.
import ./outlets { Outlets }
import ./stage { Ending, Sighting, Skip, Stage }

// Nobody knows what a skipped stage would write, so nothing is passed on in its name. To its
// neighbors, it's a stage that ended before its first dose.
pub type Slot<S> = running(S) | skipped(Skip)

pub Slot<S: Stage> is Stage {
  spec fn fed(self) -> [u8] {
    if self is :running(stage) { stage.fed() } else { [] }
  }

  spec fn written(self) -> [u8] {
    if self is :running(stage) { stage.written() } else { [] }
  }

  fn look(edit self) -> Sighting {
    if edit self is :running(stage) { stage.look() } else { Sighting { has_ended: true } }
  }

  fn outlets(self) -> Outlets? {
    if self is :running(stage) { stage.outlets() } else { none }
  }

  fn feed(edit self, bytes: [u8]) {
    :running(stage) = edit self else panic("a stage that has ended isn't fed")
    stage.feed(bytes)
  }

  fn close_input(edit self) {
    if edit self is :running(stage) { stage.close_input() }
  }

  fn stop(edit self) -> Ending {
    match edit self {
      :running(stage) => stage.stop()
      :skipped(skip) => :skipped(skip)
    }
  }
}
