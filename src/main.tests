// These tests run the real main on a simulated machine.
import sockets { FakeSignals }
import system { FakeEnv, FakeLog, FakeStdin, FakeStdout }
import unix { FakeTerminal }
import server/scenarios { run_command }

fn with_program(scene: fn()) { scenarios.run(main, autostart: false, scene) }

test "practice prints a row for each side at each rate" with scenarios {
  with_program(() => {
    run = run_command("practice --gardens 40 --side 3 --side 4 --moles 0 --moles 100")
    expect run.exit_code == 0 and run.stderr.starts_with("Scored in ")

    // If every edge is dug there's no hill, and each seam is crossed once for each row or column.
    expect run.stdout.lines() == [
      " side  moles    gardens       safe   loop E-W   loop N-S  both ways  win rate",
      "    3     0%         40         40          0          0          0   100.00%",
      "    4     0%         40         40          0          0          0   100.00%",
      "    3   100%         40          0          0          0         40     0.00%",
      "    4   100%         40         40          0          0          0   100.00%",
    ]
  })
}

test "a number that's out of range is refused" with scenarios {
  (command, option) = each(
    ("practice", "--side 2"),
    ("practice", "--side 1025"),
    ("practice", "--moles 101"),
    ("practice", "--moles -1"),
    ("practice", "--gardens 0"),
    ("practice", "--seed -1"),
    ("play", "--side 2"),
    ("play", "--side 33"),
    ("play", "--moles 0"),
    ("play", "--moles 51"),
  )
  with_program(() => {
    run = run_command("{command} {option}")
    expect run.exit_code == 2 and run.stdout == "" and run.stderr.contains(option.cut(' ').0)
  })
}

test "it says so if there's no terminal to play on" with scenarios {
  with_program(() => {
    run = run_command("")
    expect run.exit_code == 1 and run.stderr.contains("can't use the terminal")
  })
}

// Plays on a fake terminal, and returns the exit code and all that was written.
fn play_with_keys(keys: Str) -> (u8, Text) {
  var stdin = FakeStdin { input: [], stays_open: true }, stdout = FakeStdout.new()
  var screen = FakeTerminal.new()
  stdin.after(1s, keys)
  code = with Env = FakeEnv { vars: Map(), arguments: ["play", "--seed", "1"] },
      Log = FakeLog.new(),
      Signals = FakeSignals.new(),
      Stdin = edit stdin,
      Stdout, Console = edit stdout,
      Terminal = edit screen {
    main()
  }

  expect screen.mode is :normal
  (code, stdout.out.utf8_lossy())
}

test "q and Ctrl-C both end the game, and put the terminal back" {
  run_as_written()  // If the key were lost, the program would rightly keep running.
  expect play_with_keys("q").0 == 0
  expect play_with_keys("\x03").0 == 130
}

test "a game ends with a line that replays it" {
  run_as_written()
  (_, output) = play_with_keys(" k\t h\t l\r\r\r lq")
  expect output.ends_with("To see this game again: moles replay --seed 1 sknshnsleesl\n")
}

test "a replay shows the verdicts and the score" with scenarios {
  with_program(() => {
    run = run_command("replay --seed 1 sknshnsleesl")
    expect run.exit_code == 0 and run.stdout.contains("Tuesday, 5×5, 9% moles")
    expect run.stdout.contains("Monday      3  safe, 3 flips                  3  safe, 3 flips\n")
  })
}

test "a replay with an unknown move prints nothing" with scenarios {
  with_program(() => {
    run = run_command("replay --seed 1 skx")
    expect run.exit_code == 2 and run.stdout == "" and run.stderr.contains("x isn't a move")
  })
}
