import ./models { Model, numbered }

port Starts {
  note()
}

data Counted { stage: Model }

Counted is Starter {
  fn start(self) -> Model {
    Starts.note()
    copy @stage
  }
}

fn runs_again(time_limit: Duration) -> Int {
  stage = Model { habit: :at_once, keeps_one_in: 20, work: 10ms }
  var stages: List<Model> = [stage]
  [trace] = models.examine(edit stages, numbered(500)) else panic("one stage")
  before = Starts.note.calls.size
  _ = check(Inquiry {
    first_run: trace,
    settings: Settings { time_limit },
    starter: Counted { stage },
  })

  Starts.note.calls.size - before
}

test "no new write is checked once that has taken the time limit" {
  expect runs_again(20s) == 1 + suspects.most_checked
  expect runs_again(300ms) < 1 + suspects.most_checked
}
