import ./live { estimates, longest_real_wait }
import ./models { Model }

test "one buffer's estimate is close to what a live log sees" {
  stages: List<Model> = [
    Model { habit: :at_once, keeps_one_in: each(1, 3) },
    Model { habit: :blocks(each(4096, 8192)), keeps_one_in: each(1, 7) },
  ]

  real = F64(longest_real_wait(stages))
  expect total(estimates(stages, "1/s")) is :up_to(seconds) and real <= seconds <= real * 1.1
}

test "the estimate for several buffers is an upper bound, and not a loose one" {
  stages: List<Model> = [
    Model { habit: :blocks(4096), keeps_one_in: each(1, 3) },
    Model { habit: :blocks(each(1000, 4096)), keeps_one_in: each(1, 3) },
  ]

  real = F64(longest_real_wait(stages))
  expect total(estimates(stages, "1/s")) is :up_to(seconds) and real <= seconds <= real * 2.2
}

test "a timer's delay doesn't depend on the rate" {
  expect estimates([Model { habit: :timer(100ms) }], each("1/d", "1000/s")) == [:up_to(0.1)]
}

test "an unjudged stage adds nothing, and one that holds everything outweighs all" {
  stages: List<Model> = [Model { habit: :at_once, keeps_one_in: 0 }, Model { habit: :blocks(512) }]
  expect estimates(stages, "1/s") == [:unknown, :unknown]
  expect total([:unknown, :unknown]) == :unknown
  expect total([:up_to(2.0), :unknown, :up_to(3.0)]) == :up_to(5.0)
  expect total([:up_to(2.0), :until_closed_or_full, :unknown]) == :until_closed_or_full
}

test "a delay is given in a unit that suits it" {
  described =
    [0.0, 0.0001, 0.25, 90.0, 1200.0, 9000.0, 259_200.0].map(n => Delay.up_to(n).describe())
  expect described == ["none", "1 ms", "250 ms", "90.0 s", "20.0 min", "2.5 h", "3.0 days"]
}
