// These tests run the real main on a simulated machine.
import server/scenarios { CommandResult, run_command }

const square = """
  *title Square Cave
  *entrance 1 100 200 50
  1 2 10 0 0
  2 3 10 90 0
  3 4 10 180 0
  4 1 10.4 270 0
  """

fn with_tool(scene: fn()) {
  scenarios.run(main, autostart: false, files: [("square", square)], scene)
}

test "the notebook can come from a file or from standard input" with scenarios {
  with_tool(() => {
    expect run_command("square").stdout.starts_with("Square Cave")
    expect run_command("-", input: square) == run_command("square")
  })
}

test "every mistake in the notebook is named, and nothing else is printed" with scenarios {
  with_tool(() => {
    expect run_command("-", input: "1 1 5 0 0\n1 2 5 0 0\n*fix 1") == CommandResult {
      exit_code: 1,
      stderr: "-:1: the reading goes from 1 to itself\n-:3: there's no command *fix\n",
    }
  })
}

test "a missing notebook exits with 2" with scenarios {
  with_tool(() => {
    expect run_command("x")
      == CommandResult { exit_code: 2, stderr: "cave-survey: \"x\": no such file or folder\n" }
  })
}
