// These tests run the real main on a simulated machine.
import server/scenarios { CommandResult, read_file, read_file_bytes, run_command, write_file }

const square = """
  *title Square Cave
  *entrance 1 100 200 50
  1 2 10 0 0
  2 3 10 90 0
  3 4 10 180 0
  4 1 10.4 270 0
  """

const trip1 = """
  *entrance 0 0 0 100
  0 1 10 90 0 6 6 3 1
  1 2 10 90 0 6 6 3 1
  1 3 12 0 -35 1 1 1 1

  """
const trip2 = "*entrance 1 0 0 100\n1 2 20 90 0\n"

const badger_hole: Str = embed "../examples/badger-hole.txt"

fn with_tool(scene: fn()) {
  scenarios.run(main, autostart: false, files: [("square", square)], scene)
}

fn check_run(notebook: Str, command: Str, expected: CommandResult) {
  with_tool(() => {
    write_file("cave.txt", notebook)
    expect run_command(command) == expected
  })
}

fn refusal(name: Str) -> CommandResult {
  stderr = "cave-survey: a picture would overwrite {name} (see --help)\n"
  CommandResult { exit_code: 2, stderr }
}

test "the report is printed, and the pictures are saved" with scenarios {
  with_tool(() => {
    expect run_command("square --plan plan.svg --side side.svg") == CommandResult {
      stdout: """
        Square Cave
        4 stations, 40.40 m surveyed, 0.00 m from top to bottom

        Readings: 4 (4 used, 0 excluded, 0 not connected to an entrance)

        Loops: 1 (0 missing badly)
          Loop 1 closes: 0.40 m out in 40.40 m, with 1.22 m allowed
            1 2 3 4 1

        """,
    }

    expect read_file("plan.svg")?.contains("<title>Square Cave: plan</title>") == true
    expect read_file("side.svg")?.contains("unrolled side view</title>") == true
  })
}

test "README.md's first notebook gives the report that it shows" with scenarios {
  stdout = """
    Badger Hole
    4 stations, 42.10 m surveyed, 8.09 m from top to bottom

    Readings: 4 (4 used, 0 excluded, 0 not connected to an entrance)

    Loops: 1 (1 missing badly)
      Loop 1 MISSES BADLY: 18.04 m out in 36.10 m, with 1.23 m allowed
        1 2 3 1
        One reversed reading would explain it. The likeliest is first:
          line 6  2 to 3  compass 0, not 180  leaves 0.17 m
    Nothing was corrected. Check the readings, and mend or *exclude the wrong one.

    """
  check_run(badger_hole, "cave.txt --plan plan.svg --side side.svg", CommandResult { stdout })
}

test "a declination holds for the readings below it, and the last title counts" with scenarios {
  notebook = """
    *title Old name
    *entrance 1 4200 7650 312
    1 2 10 90 0
    *declination 10
    2 3 20 80 -30
    *declination -5
    3 4 8 5 0
    *title Badger Hole  # the last one counts
    """
  stdout = """
    Badger Hole
    4 stations, 38.00 m surveyed, 10.00 m from top to bottom

    Readings: 3 (3 used, 0 excluded, 0 not connected to an entrance)

    Loops: 0 (0 missing badly)

    Station     East    North  Height
    1        4200.00  7650.00  312.00  entrance
    2        4210.00  7650.00  312.00
    3        4227.32  7650.00  302.00
    4        4227.32  7658.00  302.00

    """
  check_run(notebook, "cave.txt --stations", CommandResult { stdout })
}

test "a shaft that's written up for down is the first suspect" with scenarios {
  notebook = """
    *entrance 1 0 0 100
    1 2 20 90 0
    2 3 10 - up
    3 4 20 0 0
    4 1 30 225 19.5
    """
  stdout = """
    Cave survey
    4 stations, 80.00 m surveyed, 8.62 m from top to bottom

    Readings: 4 (4 used, 0 excluded, 0 not connected to an entrance)

    Loops: 1 (1 missing badly)
      Loop 1 MISSES BADLY: 20.01 m out in 80.00 m, with 2.30 m allowed
        1 2 3 4 1
        One reversed reading would explain it. The likeliest is first:
          line 3  2 to 3  slope -90, not 90      leaves 0.02 m
          line 5  4 to 1  slope -19.5, not 19.5  leaves 0.02 m
    Nothing was corrected. Check the readings, and mend or *exclude the wrong one.

    """
  check_run(notebook, "cave.txt", CommandResult { stdout })
}

test "same is a station's name, and 01 isn't 1" with scenarios {
  notebook = """
    *entrance 1 0 0 100
    1 same 12 90 0
    same 3 9 0 0
    3 01 15 233 0
    """
  stdout = """
    Cave survey
    4 stations, 36.00 m surveyed, 0.00 m from top to bottom

    Readings: 3 (3 used, 0 excluded, 0 not connected to an entrance)

    Loops: 0 (0 missing badly)

    Station   East  North  Height
    1         0.00   0.00  100.00  entrance
    same     12.00   0.00  100.00
    3        12.00   9.00  100.00
    01        0.02  -0.03  100.00

    """
  check_run(notebook, "cave.txt --stations", CommandResult { stdout })
}

test "an *exclude line leaves another line's reading in, and a lone entrance counts in the depth"
    with scenarios {
  notebook = """
    *entrance 1 0 0 100
    1 2 20 90 0
    2 3 10 0 0
    *exclude 2 3 smudged
    *entrance 33 0 0 40
    """
  stdout = """
    Cave survey
    4 stations, 30.00 m surveyed, 60.00 m from top to bottom

    Readings: 3 (2 used, 1 excluded, 0 not connected to an entrance)
      line 4  2 to 3  excluded

    Loops: 0 (0 missing badly)

    Station   East  North  Height
    1         0.00   0.00  100.00  entrance
    2        20.00   0.00  100.00
    3        20.00  10.00  100.00
    33        0.00   0.00   40.00  entrance

    """
  check_run(notebook, "cave.txt --stations", CommandResult { stdout })
}

test "a notebook with no entrance still gets a report" with scenarios {
  notebook = """
    1 2 10 90 0
    """
  stdout = """
    Cave survey
    There's no *entrance line, so no station has a position.

    Readings: 1 (0 used, 0 excluded, 1 not connected to an entrance)
      line 1  1 to 2  not connected to an entrance

    Loops: 0 (0 missing badly)

    """
  check_run(notebook, "cave.txt", CommandResult { stdout })
}

test "every mistake in the notebook is named, and nothing else is made" with scenarios {
  with_tool(() => {
    write_file("bad", "1 1 5 0 0\n1 2 5 0 0\n*fix 1")
    expect run_command("bad --plan plan.svg") == CommandResult {
      exit_code: 1,
      stderr: "bad:1: the reading goes from 1 to itself\nbad:3: there's no command *fix\n",
    }

    expect read_file("plan.svg") is none
  })
}

test "a reading of no length between joined names is refused" with scenarios {
  notebook = "*entrance A1 0 0 100\nA1 A2 10 90 0\nB1 A2 0 0 0\nB1 B2 8 0 0\n*same A2 B1\n"
  stderr = "cave.txt:3: the reading goes from B1 to itself\n"
  check_run(notebook, "cave.txt", CommandResult { exit_code: 1, stderr })
}

test "a picture can't be saved over the notebook" with scenarios {
  with_tool(() => {
    result = run_command("square {each("--plan", "--side")} ./square")
    expect result.exit_code == 2 and result.stderr.contains("would overwrite the notebook")
    expect read_file("square") == square
  })
}

test "a notebook survives when the picture's name is forgotten" with scenarios {
  with_tool(() => {
    write_file("trip1.cave", trip1)
    write_file("trip2.cave", trip2)
    expect run_command("--plan trip1.cave trip2.cave") == refusal("trip1.cave")
    expect run_command("trip1.cave --plan plan.svg") == CommandResult {
      stdout: """
        Cave survey
        4 stations, 32.00 m surveyed, 6.88 m from top to bottom

        Readings: 3 (3 used, 0 excluded, 0 not connected to an entrance)

        Loops: 0 (0 missing badly)

        """,
    }
  })
}

test "of the files that exist, a picture replaces just the empty ones and the pictures" (
  rest: List<u8>,
) with scenarios {
  start = each("", "<sv", "<svg", "<SVG", " <svg", "<?xml?><svg", "\n", "# <svg\n", trip2)
  (option, name) = each(("--plan", "old.svg"), ("--side", "./old trip.cave"))
  contents = concat([start, rest])
  with_tool(() => {
    write_file(name.trim_prefix("./"), contents)
    result = run_command("square {option} '{name}'")
    left = read_file_bytes(name.trim_prefix("./")) else panic("no file is removed")
    if contents.is_empty() or contents.starts_with("<svg") {
      expect result.exit_code == 0 and left.starts_with("<svg") and left.contains("Square Cave")
    } else {
      expect left == contents
      expect result == refusal(name)
    }
  })
}

test "one picture can't be saved over the other" with scenarios {
  with_tool(() => {
    result = run_command("square --plan map.svg --side ./map.svg")
    expect result.exit_code == 2 and result.stderr.contains("would overwrite the plan")
    expect read_file("map.svg")?.contains(": plan</title>") == true
  })
}

test "a missing notebook exits with 2" with scenarios {
  with_tool(() => {
    expect run_command("x")
      == CommandResult { exit_code: 2, stderr: "cave-survey: \"x\": no such file or folder\n" }
  })
}
