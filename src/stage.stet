// What the tool needs of a stage, whether it's a real command or a simulated one.
import ./counters { Counters }
import ./outlets { Outlets }

// Why a stage isn't started.
pub type Skip = by_number | after_another

pub type Ending = exited(Int) | killed(signal: Int) | stopped_by_us | skipped(Skip)

// One look at a stage.
pub data Sighting {
  counters: Counters? = none,  // since it started
  output: List<u8> = [],       // since the last look
  errors: List<u8> = [],       // the same, for standard error
  is_at_rest: Bool = true,     // It's asleep, and nothing moved during the look.
  has_unread_input: Bool = false,
  has_ended: Bool = false,
}

// A stage that's running. None of these waits for it, apart from `stop`.
pub trait Stage {
  spec fed(self) -> [u8]      // all that it has been given
  spec written(self) -> [u8]  // all that it has been seen to write

  look(edit self) -> Sighting
    claim @fed() == (old self).fed() and @written() == (old self).written() + result.output

  outlets(self) -> Outlets?  // none if they can't be read just now

  feed(edit self, bytes: [u8])
    claim @fed() == (old self).fed() + bytes and @written() == (old self).written()

  close_input(edit self)
    claim @fed() == (old self).fed() and @written() == (old self).written()

  stop(edit self) -> Ending
    claim @fed() == (old self).fed() and @written() == (old self).written()
}

// Starts one stage afresh, as often as it's asked to.
pub trait Starter {
  type Running: Stage + Owned
  type Failure
  start(self) -> Self.Running fails Self.Failure
}
