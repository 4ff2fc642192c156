// These tests run the real main on a simulated machine.
import server/scenarios { CommandResult, read_file, read_file_bytes, run_command, write_file }

const square = """
  *title Square Cave
  *entrance 1 100 200 50
  1 2 10 0 0
  2 3 10 90 0
  3 4 10 180 0
  4 1 10.4 270 0
  """

fn with_tool(scene: fn()) {
  scenarios.run(main, autostart: false, files: [("square", square)], scene)
}

test "the report is printed, and the pictures are saved" with scenarios {
  with_tool(() => {
    expect run_command("square --plan plan.svg --side side.svg") == CommandResult {
      stdout: """
        Square Cave
        4 stations, 40.40 m surveyed, 0.00 m from top to bottom

        Readings: 4 (4 used, 0 excluded, 0 not connected to an entrance)

        Loops: 1 (0 missing badly)
          Loop 1 closes: 0.40 m out in 40.40 m, with 1.22 m allowed
            1 2 3 4 1

        """,
    }

    expect read_file("plan.svg")?.contains("<title>Square Cave: plan</title>") == true
    expect read_file("side.svg")?.contains("unrolled side view</title>") == true
  })
}

test "every mistake in the notebook is named, and nothing else is made" with scenarios {
  with_tool(() => {
    write_file("bad", "1 1 5 0 0\n1 2 5 0 0\n*fix 1")
    expect run_command("bad --plan plan.svg") == CommandResult {
      exit_code: 1,
      stderr: "bad:1: the reading goes from 1 to itself\nbad:3: there's no command *fix\n",
    }

    expect read_file("plan.svg") is none
  })
}

test "a picture can't be saved over the notebook" with scenarios {
  with_tool(() => {
    result = run_command("square {each("--plan", "--side")} ./square")
    expect result.exit_code == 2 and result.stderr.contains("would overwrite the notebook")
    expect read_file("square") == square
  })
}

const trip1 = """
  *entrance 0 0 0 100
  0 1 10 90 0 6 6 3 1
  1 2 10 90 0 6 6 3 1
  1 3 12 0 -35 1 1 1 1

  """
const trip2 = "*entrance 1 0 0 100\n1 2 20 90 0\n"

fn refusal(name: Str) -> CommandResult {
  stderr = "cave-survey: a picture would overwrite {name} (see --help)\n"
  CommandResult { exit_code: 2, stderr }
}

test "a notebook survives when the picture's name is forgotten" with scenarios {
  with_tool(() => {
    write_file("trip1.cave", trip1)
    write_file("trip2.cave", trip2)
    expect run_command("--plan trip1.cave trip2.cave") == refusal("trip1.cave")
    expect run_command("trip1.cave --plan plan.svg") == CommandResult {
      stdout: """
        Cave survey
        4 stations, 32.00 m surveyed, 6.88 m from top to bottom

        Readings: 3 (3 used, 0 excluded, 0 not connected to an entrance)

        Loops: 0 (0 missing badly)

        """,
    }
  })
}

test "of the files that exist, a picture replaces just the empty ones and the pictures" (
  rest: List<u8>,
) with scenarios {
  start = each("", "<sv", "<svg", "<SVG", " <svg", "<?xml?><svg", "\n", "# <svg\n", trip2)
  (option, name) = each(("--plan", "old.svg"), ("--side", "./old trip.cave"))
  contents = concat([start, rest])
  with_tool(() => {
    write_file(name.trim_prefix("./"), contents)
    result = run_command("square {option} '{name}'")
    left = read_file_bytes(name.trim_prefix("./")) else panic("no file is removed")
    if contents.is_empty() or contents.starts_with("<svg") {
      expect result.exit_code == 0 and left.starts_with("<svg") and left.contains("Square Cave")
    } else {
      expect left == contents
      expect result == refusal(name)
    }
  })
}

test "one picture can't be saved over the other" with scenarios {
  with_tool(() => {
    result = run_command("square --plan map.svg --side ./map.svg")
    expect result.exit_code == 2 and result.stderr.contains("would overwrite the plan")
    expect read_file("map.svg")?.contains(": plan</title>") == true
  })
}

test "a missing notebook exits with 2" with scenarios {
  with_tool(() => {
    expect run_command("x")
      == CommandResult { exit_code: 2, stderr: "cave-survey: \"x\": no such file or folder\n" }
  })
}
