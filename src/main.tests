// These tests run the real main on a simulated machine, and check each command's options, messages
// and exit codes. The whole of what a replay prints is checked in transcripts/.
import sockets { FakeSignals }
import system { FakeEnv, FakeLog, FakeStdin, FakeStdout }
import unix { FakeTerminal }
import server/scenarios { run_command }

fn with_program(scene: fn()) { scenarios.run(main, autostart: false, scene) }

pub fn expect_output(command: Str, output: Str) {
  with_program(() => {
    run = run_command(command)
    expect run.exit_code == 0 and run.stdout == "{output}\n"
  })
}

// Plays on a fake terminal, and returns the exit code and all that was written.
fn play_with_keys(keys: Str) -> (u8, Text) {
  var stdin = FakeStdin { input: [], stays_open: true }, stdout = FakeStdout.new()
  var screen = FakeTerminal.new()
  stdin.after(1s, keys)
  code = with Env = FakeEnv { vars: Map(), arguments: ["play", "--seed", "1"] },
      Log = FakeLog.new(),
      Signals = FakeSignals.new(),
      Stdin = edit stdin,
      Stdout, Console = edit stdout,
      Terminal = edit screen {
    main()
  }

  expect screen.mode is :normal
  (code, stdout.out.utf8_lossy())
}

// The play command.

test "it says so if there's no terminal to play on" with scenarios {
  with_program(() => {
    run = run_command("")
    expect run.exit_code == 1 and run.stderr.contains("can't use the terminal")
  })
}

test "q and Ctrl-C both end the game, and put the terminal back" {
  run_as_written()  // If the key were lost, the program would rightly keep running.
  expect play_with_keys("q").0 == 0
  expect play_with_keys("\x03").0 == 130
}

test "a game ends with a line that replays it" {
  run_as_written()
  (_, output) = play_with_keys(" k\t h\t l\r\r\r lq")
  expect output.ends_with("To see this game again: moles replay --seed 1 sknshnsleesl\n")
}

// The replay command.

test "a replay shows the verdicts and the score" with scenarios {
  with_program(() => {
    run = run_command("replay --seed 1 sknshnsleesl")
    expect run.exit_code == 0 and run.stdout.contains("Tuesday, 5×5, 9% moles")
    expect run.stdout.contains("Monday      3  safe, 3 flips                  3  safe, 3 flips\n")
  })
}

test "a replay with an unknown move prints nothing" with scenarios {
  moves = each("skx", "tx")
  with_program(() => {
    run = run_command("replay --seed 1 {moves}")
    expect run.exit_code == 2 and run.stdout == ""
    expect run.stderr == "moles: x isn't a move; the moves are h, j, k, l, s, n, u, e, t and g\n"
  })
}

// The practice command.

test "practice prints a row for each side at each rate" with scenarios {
  with_program(() => {
    run = run_command("practice --gardens 40 --side 3 --side 4 --moles 0 --moles 100")
    expect run.exit_code == 0 and run.stderr.starts_with("Scored in ")

    // If every edge is dug there's no hill, and each seam is crossed once for each row or column.
    expect run.stdout.lines() == [
      " side  moles    gardens       safe   loop E-W   loop N-S  both ways  win rate",
      "    3     0%         40         40          0          0          0   100.00%",
      "    4     0%         40         40          0          0          0   100.00%",
      "    3   100%         40          0          0          0         40     0.00%",
      "    4   100%         40         40          0          0          0   100.00%",
    ]
  })
}

test "practice scores the shortest repair in the same table" with scenarios {
  heading = " side  moles    gardens       safe   loop E-W   loop N-S  both ways  win rate"
  if each(false, true) {
    expect_output(
      "practice --decoder shortest --seed 6 --side 7 --moles 13 --gardens 7",
      "{heading}\n    7    13%          7          3          0          3          1    42.85%",
    )
  } else {
    expected = """
      {heading}
          3     0%         10         10          0          0          0   100.00%
         32     0%         10         10          0          0          0   100.00%
          3   100%         10          0          0          0         10     0.00%
         32   100%         10         10          0          0          0   100.00%
      """
    expect_output(
      "practice --decoder shortest --side 3 --side 32 --moles 0 --moles 100 --gardens 10",
      expected,
    )
  }
}

test "the union-find decoder is the default, and has no limit of 32" with scenarios {
  with_program(() => {
    command = "practice --gardens 20 --side 33 --moles 10"
    named = run_command("{command} --decoder union-find")
    expect named.exit_code == 0 and named.stdout == run_command(command).stdout
  })
}

// Options that are refused.

test "a number that's out of range is refused" with scenarios {
  (command, option) = each(
    ("practice", "--side 2"),
    ("practice", "--side 1025"),
    ("practice", "--moles 101"),
    ("practice", "--moles -1"),
    ("practice", "--gardens 0"),
    ("practice", "--seed -1"),
    ("play", "--side 2"),
    ("play", "--side 33"),
    ("play", "--moles 0"),
    ("play", "--moles 51"),
  )
  with_program(() => {
    run = run_command("{command} {option}")
    expect run.exit_code == 2 and run.stdout == "" and run.stderr.contains(option.cut(' ').0)
  })
}

test "a side above 1024 is refused with its limit, before any row is printed" with scenarios {
  with_program(() => {
    run = run_command("practice --side 9 --side 1025")
    expect run.exit_code == 2 and run.stdout == "" and run.stderr.contains("1024")
  })
}

test "a side above 32 for the shortest repair, or an unknown decoder, is refused" with scenarios {
  (options, named) = each(
    ("--decoder shortest --side 9 --side 33", "32"),
    ("--side 1024 --decoder shortest", "32"),
    ("--side 1025 --decoder shortest", "32"),
    ("--decoder nearest", "union-find"),
    ("--decoder nearest", "shortest"),
  )
  with_program(() => {
    run = run_command("practice {options}")
    expect run.exit_code == 2 and run.stdout == "" and run.stderr.contains(named)
  })
}
