// These run the real main on a simulated machine. The scripts in test/ try real pipelines.
import server/scenarios { CommandResult, run_command }

fn with_tool(scene: fn()) {
  scenarios.run(main, autostart: false, files: [("log", "a\nb\n"), ("empty", "")], scene)
}

test "a sample that can't be used is refused before anything is run" with scenarios {
  with_tool(() => {
    expect run_command("-s x cat")
      == CommandResult { exit_code: 2, stderr: "linewait: \"x\": no such file or folder\n" }
    expect run_command("-s empty cat")
      == CommandResult { exit_code: 2, stderr: "linewait: the sample has no lines\n" }
  })
}

test "a bad command line is refused" with scenarios {
  with_tool(() => {
    for options in ["", "cat --dose 0", "cat --lines 0", "cat --patience 0s", "cat --rate 0/m"] {
      expect run_command("-s log {options}").exit_code == 2
    }

    expect run_command("--help").stdout.contains("usage")
  })
}

test "a dose that's too large to count with is refused" with scenarios {
  with_tool(() => {
    expect run_command("-s log cat --dose {Int.max_value()}").exit_code == 2
  })
}

test "--skip is in the help, and only takes a whole number from 1 up" with scenarios {
  with_tool(() => {
    expect run_command("--help").stdout.contains("--skip N")
    for number in ["0", "-1", "1.5", "last", "1,2", "99999999999999999999"] {
      refused = run_command("-s log cat --skip 1 --skip {number}")
      expect refused.exit_code == 2 and refused.stdout == "" and refused.stderr.contains("--skip")
    }
  })
}
