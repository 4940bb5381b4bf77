import ./bench { Stage }
import ./models { Model, examine, sample }

fn estimates(take stages: List<Model>, log_rate: Str) -> List<Delay> {
  traces = examine(edit stages, sample(20_000))
  of_stages(traces, Rate.read(log_rate) else panic("the test's rate is valid"))
}

fn whole_lines(bytes: [u8]) -> [u8] { bytes[..bytes.find_last('\n').map(last => last + 1) else 0] }

// Plays a live log of one line a second, with each stage joined directly to the next, and returns
// the longest that a line took to get through. Each line is the time at which it was written.
fn longest_real_wait(take stages: List<Model>) -> Int {
  var longest = 0, shown: Size = 0
  for now in 0..5000 {
    stages[0].feed("{now.zero_pad(44)}\n")
    for at in 1..stages.size {
      arrived = copy whole_lines(stages[at - 1].sent)[stages[at].received.size..]
      stages[at].feed(arrived)
    }

    fresh = whole_lines(stages[stages.size - 1].sent)[shown..]
    for line in fresh.words() {
      longest = max(longest, now - (line.parse_digits(10) else panic("it's a time")))
    }

    shown += fresh.size
  }

  longest
}

test "one buffer's estimate is close to what a live log sees" {
  stages: List<Model> = [
    Model { habit: :at_once, keeps_one_in: each(1, 3) },
    Model { habit: :blocks(each(4096, 8192)), keeps_one_in: each(1, 7) },
  ]

  real = F64(longest_real_wait(stages))
  expect total(estimates(stages, "1/s")) is :up_to(seconds) and real <= seconds <= real * 1.1
}

test "the estimate for several buffers is an upper bound, and not a loose one" {
  stages: List<Model> = [
    Model { habit: :blocks(4096), keeps_one_in: each(1, 3) },
    Model { habit: :blocks(each(1000, 4096)), keeps_one_in: each(1, 3) },
  ]

  real = F64(longest_real_wait(stages))
  expect total(estimates(stages, "1/s")) is :up_to(seconds) and real <= seconds <= real * 2.2
}

test "a timer's delay doesn't depend on the rate" {
  expect estimates([Model { habit: :timer(100ms) }], each("1/d", "1000/s")) == [:up_to(0.1)]
}

test "an unjudged stage adds nothing, and one that holds everything outweighs all" {
  stages: List<Model> = [Model { habit: :at_once, keeps_one_in: 0 }, Model { habit: :blocks(512) }]
  expect estimates(stages, "1/s") == [:unknown, :unknown]
  expect total([:unknown, :unknown]) == :unknown
  expect total([:up_to(2.0), :unknown, :up_to(3.0)]) == :up_to(5.0)
  expect total([:up_to(2.0), :until_close, :unknown]) == :until_close
}

test "a delay is given in a unit that suits it" {
  described =
    [0.0, 0.0001, 0.25, 90.0, 1200.0, 9000.0, 259_200.0].map(n => Delay.up_to(n).describe())
  expect described == ["none", "1 ms", "250 ms", "90.0 s", "20.0 min", "2.5 h", "3.0 days"]
}

test "a timer that's checked on input also waits for the next line" {
  found = total(estimates([Model { habit: :lazy_timer(100ms) }], "1/m"))
  expect found is :up_to(seconds) and 60.3 <= seconds <= 60.31
}
