// These tests run the real main on a simulated machine.
import sockets { FakeSignals }
import system { FakeEnv, FakeLog, FakeStdin, FakeStdout }
import unix { FakeTerminal }
import server/scenarios { run_command }

fn with_program(scene: fn()) { scenarios.run(main, autostart: false, scene) }

test "practice prints a row for each side at each rate" with scenarios {
  with_program(() => {
    run = run_command("practice --gardens 40 --side 3 --side 4 --moles 0 --moles 100")
    expect run.exit_code == 0 and run.stderr.starts_with("Scored in ")

    // If every edge is dug there's no hill, and each seam is crossed once for each row or column.
    expect run.stdout.lines() == [
      " side  moles    gardens       safe   loop E-W   loop N-S  both ways  win rate",
      "    3     0%         40         40          0          0          0   100.00%",
      "    4     0%         40         40          0          0          0   100.00%",
      "    3   100%         40          0          0          0         40     0.00%",
      "    4   100%         40         40          0          0          0   100.00%",
    ]
  })
}

test "practice scores the shortest repair in the same table" with scenarios {
  heading = " side  moles    gardens       safe   loop E-W   loop N-S  both ways  win rate"
  if each(false, true) {
    expect_output(
      "practice --decoder shortest --seed 6 --side 7 --moles 13 --gardens 7",
      "{heading}\n    7    13%          7          3          0          3          1    42.85%",
    )
  } else {
    expected = """
      {heading}
          3     0%         10         10          0          0          0   100.00%
         32     0%         10         10          0          0          0   100.00%
          3   100%         10          0          0          0         10     0.00%
         32   100%         10         10          0          0          0   100.00%
      """
    expect_output(
      "practice --decoder shortest --side 3 --side 32 --moles 0 --moles 100 --gardens 10",
      expected,
    )
  }
}

test "the union-find decoder is the default, and has no limit of 32" with scenarios {
  with_program(() => {
    command = "practice --gardens 20 --side 33 --moles 10"
    named = run_command("{command} --decoder union-find")
    expect named.exit_code == 0 and named.stdout == run_command(command).stdout
  })
}

test "a side above 32 for the shortest repair, or an unknown decoder, is refused" with scenarios {
  (options, named) = each(
    ("--decoder shortest --side 9 --side 33", "32"),
    ("--side 1024 --decoder shortest", "32"),
    ("--side 1025 --decoder shortest", "32"),
    ("--decoder nearest", "union-find"),
    ("--decoder nearest", "shortest"),
  )
  with_program(() => {
    run = run_command("practice {options}")
    expect run.exit_code == 2 and run.stdout == "" and run.stderr.contains(named)
  })
}

test "a number that's out of range is refused" with scenarios {
  (command, option) = each(
    ("practice", "--side 2"),
    ("practice", "--side 1025"),
    ("practice", "--moles 101"),
    ("practice", "--moles -1"),
    ("practice", "--gardens 0"),
    ("practice", "--seed -1"),
    ("play", "--side 2"),
    ("play", "--side 33"),
    ("play", "--moles 0"),
    ("play", "--moles 51"),
  )
  with_program(() => {
    run = run_command("{command} {option}")
    expect run.exit_code == 2 and run.stdout == "" and run.stderr.contains(option.cut(' ').0)
  })
}

test "it says so if there's no terminal to play on" with scenarios {
  with_program(() => {
    run = run_command("")
    expect run.exit_code == 1 and run.stderr.contains("can't use the terminal")
  })
}

// Plays on a fake terminal, and returns the exit code and all that was written.
fn play_with_keys(keys: Str) -> (u8, Text) {
  var stdin = FakeStdin { input: [], stays_open: true }, stdout = FakeStdout.new()
  var screen = FakeTerminal.new()
  stdin.after(1s, keys)
  code = with Env = FakeEnv { vars: Map(), arguments: ["play", "--seed", "1"] },
      Log = FakeLog.new(),
      Signals = FakeSignals.new(),
      Stdin = edit stdin,
      Stdout, Console = edit stdout,
      Terminal = edit screen {
    main()
  }

  expect screen.mode is :normal
  (code, stdout.out.utf8_lossy())
}

test "q and Ctrl-C both end the game, and put the terminal back" {
  run_as_written()  // If the key were lost, the program would rightly keep running.
  expect play_with_keys("q").0 == 0
  expect play_with_keys("\x03").0 == 130
}

test "a game ends with a line that replays it" {
  run_as_written()
  (_, output) = play_with_keys(" k\t h\t l\r\r\r lq")
  expect output.ends_with("To see this game again: moles replay --seed 1 sknshnsleesl\n")
}

test "a replay shows the verdicts and the score" with scenarios {
  with_program(() => {
    run = run_command("replay --seed 1 sknshnsleesl")
    expect run.exit_code == 0 and run.stdout.contains("Tuesday, 5×5, 9% moles")
    expect run.stdout.contains("Monday      3  safe, 3 flips                  3  safe, 3 flips\n")
  })
}

test "a replay with an unknown move prints nothing" with scenarios {
  moves = each("skx", "tx")
  with_program(() => {
    run = run_command("replay --seed 1 {moves}")
    expect run.exit_code == 2 and run.stdout == ""
    expect run.stderr == "moles: x isn't a move; the moves are h, j, k, l, s, n, u, e, t and g\n"
  })
}

fn expect_output(command: Str, output: Str) {
  with_program(() => {
    run = run_command(command)
    expect run.exit_code == 0 and run.stdout == "{output}\n"
  })
}

test "a perfect repair is told so, under the pictures" with scenarios {
  expected = """
    Monday, 5×5, 6% moles
    You: safe, 2 flips                      Decoder: safe, 2 flips
    ┼───────────────────┼                   ┼───────────────────┼
    │ ·   ·   ·   ·   · │                   │ ·   ·   ·   ·   · │
    │                   │                   │                   │
    │ ·   ·   ·   ·   · │                   │ ·   ·   ·   ·   · │
    │                   │                   │                   │
    │ ▲╌╌╌▲   ·   ·   · │                   │ ▲╌╌╌▲   ·   ·   · │
    │                   │                   │                   │
    │ ·   ·   ·   ▲╌╌╌▲ │                   │ ·   ·   ·   ▲╌╌╌▲ │
    │                   │                   │                   │
    │ ·   ·   ·   ·   · │                   │ ·   ·   ·   ·   · │
    ┼───────────────────┼                   ┼───────────────────┼
    Perfect: no repair is shorter than yours.

              You                               Decoder
    Monday      3  safe, 2 flips                  3  safe, 2 flips
    Total       3                                 3
    """
  expect_output("replay --seed 2 slnsle", expected)
}

test "a loss that the shortest repair avoids is counted as avoidable" with scenarios {
  expected = """
    Monday, 5×5, 6% moles
    You: east-west loop, 4 flips            Shortest: safe, 3 flips
    ┼───────────────────┼                   ┼───────────────────┼
    │ ·   ·   ·   ·   · │                   │ ·   ·   ·   ·   · │
    │                   │                   │                   │
    │ ·   ·   ·   ·   · │                   │ ·   ·   ·   ·   · │
    │                   │                   │                   │
    │ ·   ·   ·   ·   · │                   │ ·   ·   ·   ·   · │
    │                   │                   │                   │
    ██████▲   ████████▲██                   ╌╌·╌╌╌▲   ·   ·   ▲╌╌
    │     █   █         │                   │                   │
    │ ·   ▲███▲   ·   · │                   │ ·   ▲╌╌╌▲   ·   · │
    ┼───────────────────┼                   ┼───────────────────┼
    Avoidable: a shortest repair, of 3 flips, is safe.

              You                               Decoder
    Monday      0  east-west loop, 4 flips        4  safe, 3 flips
    Total       0                                 4
    Lost days: 1 avoidable, 0 bad luck
    """
  expect_output("replay --seed 8 --shortest sjnsklle", expected)
}

test "a safe repair is lucky if the shortest loses" with scenarios {
  expected = """
    Monday, 5×5, 6% moles
    You: safe, 5 flips                      Shortest: east-west loop, 4 flips
    ┼─────║───────────┃─┼                   ┼─█───█─────────────┼
    │ ╔═══╝   ·   ·   ┃ │                   │ █████   ·   ·   · │
    │ ║               ┃ │                   │ ╎                 │
    ━━▲   ·   ·   ·   ┗━━                   │ ▲   ·   ·   ·   · │
    │                   │                   │                   │
    │ ·   ·   ·   ·   · │                   │ ·   ·   ·   ·   · │
    │                   │                   │                   │
    │ ·   ·   ·   ·   · │                   │ ·   ·   ·   ·   · │
    │                   │                   │                   │
    ══▲━━━▲   ▲╌╌╌▲   ▲══                   ██▲   ▲███▲███▲███▲██
    ┼─────║───────────┃─┼                   ┼─█───█─────────────┼
    Lucky: a shortest repair, of 4 flips, loses.

              You                               Decoder
    Monday      3  safe, 5 flips                  0  east-west loop, 4 flips
    Total       3                                 0
    """
  expect_output("replay --seed 59 --shortest shkknslnsle", expected)
}

test "a loss with the fewest flips is counted as bad luck" with scenarios {
  expected = """
    Monday, 5×5, 6% moles
    You: loop both ways, 5 flips            Decoder: loop both ways, 5 flips
    ┼─────█─────────────┼                   ┼─────█─────────────┼
    │ ·   ▲███▲███▲   · │                   │ ·   ▲███▲███▲   · │
    │             █     │                   │             █     │
    │ ·   ·   ·   █   · │                   │ ·   ·   ·   █   · │
    │             █     │                   │             █     │
    │ ·   ·   ·   ▲   · │                   │ ·   ·   ·   ▲   · │
    │             █     │                   │             █     │
    ██████▲   ·   ████▲██                   ██████▲   ·   ████▲██
    │     █             │                   │     █             │
    │ ·   █   ·   ·   · │                   │ ·   █   ·   ·   · │
    ┼─────█─────────────┼                   ┼─────█─────────────┼
    Bad luck: no repair is shorter than yours.

              You                               Decoder
    Monday      0  loop both ways, 5 flips        0  loop both ways, 5 flips
    Total       0                                 0
    Lost days: 0 avoidable, 1 bad luck
    """
  expect_output("replay --seed 559 slnsjjnshhe", expected)
}

test "each finished garden has its lesson, and one that's under way has none" with scenarios {
  expected = """
    Monday, 5×5, 6% moles
    You: safe, 6 flips                      Shortest: safe, 4 flips
    ┼─────────────┃───┃─┼                   ┼───────────────────┼
    │ ·   ·   ·   ▲═══▲ │                   │ ·   ·   ·   ▲╌╌╌▲ │
    │                   │                   │                   │
    │ ·   ·   ·   ·   · │                   │ ·   ·   ·   ·   · │
    │                   │                   │                   │
    ╌╌·╌╌╌▲   ·   ·   ▲╌╌                   ╌╌·╌╌╌▲   ·   ·   ▲╌╌
    │                   │                   │                   │
    │ ·   ·   ·   ·   · │                   │ ·   ·   ·   ·   · │
    │                   │                   │                   │
    │ ·   ▲╌╌╌▲   ┏━━━┓ │                   │ ·   ▲╌╌╌▲   ·   · │
    ┼─────────────┃───┃─┼                   ┼───────────────────┼
    Safe, but 4 flips would have done.

    Tuesday, 5×5, 9% moles
    You: loop both ways, 6 flips            Shortest: north-south loop, 5 flips
    ┼─────────────────█─┼                   ┼─────────────────█─┼
    │ ·   ·   ·   ·   █ │                   │ ·   ·   ·   ·   █ │
    │                 █ │                   │                 █ │
    │ ·   ·   ·   ·   ▲ │                   │ ·   ·   ·   ·   ▲ │
    │                 █ │                   │                 █ │
    ██████▲███████▲   ███                   │ ·   ▲╌╌╌·╌╌╌▲   █ │
    │             █     │                   │                 █ │
    │ ·   ·   ·   ▲╌╌╌▲ │                   │ ·   ·   ·   ▲███▲ │
    │             █     │                   │             █     │
    │ ·   ·   ·   ▲████ │                   │ ·   ·   ·   ▲████ │
    ┼─────────────────█─┼                   ┼─────────────────█─┼
    Bad luck: a shortest repair, of 5 flips, loses too.

    Wednesday, 7×7, 7% moles
    ┼───────────────────────────┼
    │ ·   ·   ·   ·   ·   ·   · │
    │                           │
    │ ·   ·   ·   ·   ▲  [▲]  · │
    │                           │
    │ ·   ·   ·   ·   ·   ·   · │
    │                           │
    │ ▲   ·   ·   ·   ·   ·   ▲ │
    │                           │
    │ ▲   ▲   ·   ·   ·   ·   · │
    │                           │
    │ ▲   ·   ▲   ▲   ·   ·   ▲ │
    │                           │
    │ ·   ·   ·   ·   ·   ·   · │
    ┼───────────────────────────┼

              You                               Decoder
    Monday      3  safe, 6 flips                  4  safe, 4 flips
    Tuesday     0  loop both ways, 6 flips        0  loop both ways, 6 flips
    Total       3                                 4
    Lost days: 0 avoidable, 1 bad luck
    """
  expect_output("replay --seed 131 --shortest skljnshhnsleesjllnsjnshjeen", expected)
}

test "a replay shows each try, and the score has one row for the day" with scenarios {
  expected = """
    Monday, 5×5, 6% moles
    You: safe, 3 flips                      Decoder: safe, 3 flips
    ┼─╎─────────────────┼                   ┼─╎─────────────────┼
    │ ▲   ·   ·   ·   · │                   │ ▲   ·   ·   ·   · │
    │                   │                   │                   │
    ╌╌▲   ·   ·   ·   ▲╌╌                   ╌╌▲   ·   ·   ·   ▲╌╌
    │                   │                   │                   │
    │ ·   ·   ·   ·   · │                   │ ·   ·   ·   ·   · │
    │                   │                   │                   │
    │ ▲╌╌╌▲   ·   ·   · │                   │ ▲╌╌╌▲   ·   ·   · │
    │                   │                   │                   │
    │ ▲   ·   ·   ·   · │                   │ ▲   ·   ·   ·   · │
    ┼─╎─────────────────┼                   ┼─╎─────────────────┼
    Perfect: no repair is shorter than yours.

    Monday, 5×5, 6% moles, try 2
    You: safe, 3 flips                      Decoder: safe, 3 flips
    ┼─╎─────────────────┼                   ┼─╎─────────────────┼
    │ ▲   ·   ·   ·   · │                   │ ▲   ·   ·   ·   · │
    │                   │                   │                   │
    ╌╌▲   ·   ·   ·   ▲╌╌                   ╌╌▲   ·   ·   ·   ▲╌╌
    │                   │                   │                   │
    │ ·   ·   ·   ·   · │                   │ ·   ·   ·   ·   · │
    │                   │                   │                   │
    │ ▲╌╌╌▲   ·   ·   · │                   │ ▲╌╌╌▲   ·   ·   · │
    │                   │                   │                   │
    │ ▲   ·   ·   ·   · │                   │ ▲   ·   ·   ·   · │
    ┼─╎─────────────────┼                   ┼─╎─────────────────┼
    Perfect: no repair is shorter than yours.

              You                               Decoder
    Monday      3  safe, 3 flips                  3  safe, 3 flips
    Total       3                                 3
    """
  expect_output("replay --seed 1 sknshnsletsknshnsle", expected)
}

test "t does nothing in a replay until the garden is handed in" with scenarios {
  expected = """
    Monday, 5×5, 6% moles
    You: safe, 3 flips                      Decoder: safe, 3 flips
    ┼─╎─────────────────┼                   ┼─╎─────────────────┼
    │ ▲   ·   ·   ·   · │                   │ ▲   ·   ·   ·   · │
    │                   │                   │                   │
    ╌╌▲   ·   ·   ·   ▲╌╌                   ╌╌▲   ·   ·   ·   ▲╌╌
    │                   │                   │                   │
    │ ·   ·   ·   ·   · │                   │ ·   ·   ·   ·   · │
    │                   │                   │                   │
    │ ▲╌╌╌▲   ·   ·   · │                   │ ▲╌╌╌▲   ·   ·   · │
    │                   │                   │                   │
    │ ▲   ·   ·   ·   · │                   │ ▲   ·   ·   ·   · │
    ┼─╎─────────────────┼                   ┼─╎─────────────────┼
    Perfect: no repair is shorter than yours.

              You                               Decoder
    Monday      3  safe, 3 flips                  3  safe, 3 flips
    Total       3                                 3
    """
  expect_output("replay --seed 1 tstktnshnslte", expected)
}

test "--shortest applies to every try" with scenarios {
  expected = """
    Monday, 5×5, 6% moles
    You: safe, 6 flips                      Shortest: safe, 6 flips
    ┼─╎─────────────────┼                   ┼─╎─────────────────┼
    ╌╌▲   ▲   ·   ·   ▲╌╌                   ══▲   ▲   ·   ·   ▲══
    │ ╎   ╎             │                   │ ║   ╎           ┃ │
    │ ▲   ▲   ·   ·   ▲ │                   ━━▲   ▲   ·   ·   ▲━━
    │                 ╎ │                   │                 ╎ │
    │ ·   ·   ▲╌╌╌▲   ▲ │                   │ ·   ·   ▲╌╌╌▲   ▲ │
    │                   │                   │                   │
    │ ·   ·   ·   ·   · │                   │ ·   ·   ·   ·   · │
    │                   │                   │                   │
    │ ▲   ·   ·   ·   · │                   │ ▲   ·   ·   ·   · │
    ┼─╎─────────────────┼                   ┼─╎─────────────────┼
    Perfect: no repair is shorter than yours.

    Monday, 5×5, 6% moles, try 2
    You: safe, 6 flips                      Shortest: safe, 6 flips
    ┼─║───────────────┃─┼                   ┼─╎─────────────────┼
    ══▲   ▲   ·   ·   ▲══                   ══▲   ▲   ·   ·   ▲══
    │ ╎   ╎             │                   │ ║   ╎           ┃ │
    │ ▲   ▲   ·   ·   ▲ │                   ━━▲   ▲   ·   ·   ▲━━
    │                 ╎ │                   │                 ╎ │
    │ ·   ·   ▲╌╌╌▲   ▲ │                   │ ·   ·   ▲╌╌╌▲   ▲ │
    │                   │                   │                   │
    │ ·   ·   ·   ·   · │                   │ ·   ·   ·   ·   · │
    │                   │                   │                   │
    ━━▲   ·   ·   ·   ┏━━                   │ ▲   ·   ·   ·   · │
    ┼─║───────────────┃─┼                   ┼─╎─────────────────┼
    Perfect: no repair is shorter than yours.

    Monday, 5×5, 6% moles, try 3
    You: safe, 6 flips                      Shortest: safe, 6 flips
    ┼─╎─────────────────┼                   ┼─╎─────────────────┼
    ╌╌▲   ▲   ·   ·   ▲╌╌                   ══▲   ▲   ·   ·   ▲══
    │ ╎   ╎             │                   │ ║   ╎           ┃ │
    │ ▲   ▲   ·   ·   ▲ │                   ━━▲   ▲   ·   ·   ▲━━
    │                 ╎ │                   │                 ╎ │
    │ ·   ·   ▲╌╌╌▲   ▲ │                   │ ·   ·   ▲╌╌╌▲   ▲ │
    │                   │                   │                   │
    │ ·   ·   ·   ·   · │                   │ ·   ·   ·   ·   · │
    │                   │                   │                   │
    │ ▲   ·   ·   ·   · │                   │ ▲   ·   ·   ·   · │
    ┼─╎─────────────────┼                   ┼─╎─────────────────┼
    Perfect: no repair is shorter than yours.

              You                               Decoder
    Monday      3  safe, 6 flips                  3  safe, 6 flips
    Total       3                                 3
    """
  expect_output(
    "replay --seed 16 --shortest sjlksjhhkslkhjjsjhhsletsjlksjhhksklhjjsjhhsletsjlksjhhkslkhjjsjhhsle",
    expected,
  )
}

test "a new try has nothing to undo, and the next day has no try number" with scenarios {
  expected = """
    Monday, 5×5, 6% moles
    You: safe, 5 flips                      Decoder: safe, 5 flips
    ┼───────────────────┼                   ┼───────────────────┼
    │ ·   ·   ·   ·   · │                   │ ·   ·   ·   ·   · │
    │                   │                   │                   │
    │ ▲   ·   ·   ▲   · │                   │ ▲   ·   ·   ▲   · │
    │ ╎           ╎     │                   │ ╎           ╎     │
    │ ▲━━━▲   ·   ▲   · │                   │ ▲━━━▲   ·   ▲   · │
    │ ┃   ║             │                   │ ┃   ║             │
    │ ▲═══╝   ·   ·   · │                   │ ▲═══╝   ·   ·   · │
    │                   │                   │                   │
    │ ▲╌╌╌▲   ·   ·   · │                   │ ▲╌╌╌▲   ·   ·   · │
    ┼───────────────────┼                   ┼───────────────────┼
    Perfect: no repair is shorter than yours.

    Monday, 5×5, 6% moles, try 2
    You: safe, 5 flips                      Decoder: safe, 5 flips
    ┼───────────────────┼                   ┼───────────────────┼
    │ ·   ·   ·   ·   · │                   │ ·   ·   ·   ·   · │
    │                   │                   │                   │
    │ ▲   ·   ·   ▲   · │                   │ ▲   ·   ·   ▲   · │
    │ ╎           ╎     │                   │ ╎           ╎     │
    │ ▲   ▲   ·   ▲   · │                   │ ▲━━━▲   ·   ▲   · │
    │     ╎             │                   │ ┃   ║             │
    │ ▲╌╌╌·   ·   ·   · │                   │ ▲═══╝   ·   ·   · │
    │                   │                   │                   │
    │ ▲╌╌╌▲   ·   ·   · │                   │ ▲╌╌╌▲   ·   ·   · │
    ┼───────────────────┼                   ┼───────────────────┼
    Perfect: no repair is shorter than yours.

    Tuesday, 5×5, 9% moles
    ┼───────────────────┼
    │ ·  [▲]  ·   ·   · │
    │                   │
    │ ·   ·   ·   ▲   · │
    │                   │
    │ ▲   ▲   ·   ·   ▲ │
    │                   │
    │ ·   ▲   ·   ·   · │
    │                   │
    │ ·   ·   ·   ▲   ▲ │
    ┼───────────────────┼

              You                               Decoder
    Monday      3  safe, 5 flips                  3  safe, 5 flips
    Total       3                                 3
    """
  expect_output("replay --seed 30 sjhhksjhhshjjslettuuesjhhksjhhsjhjslee", expected)
}

test "Sunday can be tried again, until the week is over" with scenarios {
  expected = """
    Monday, 4×4, 3% moles
    You: safe, 2 flips                      Decoder: safe, 2 flips
    ┼───────────────┼                       ┼───────────────┼
    │ ·   ·   ·   · │                       │ ·   ·   ·   · │
    │               │                       │               │
    │ ·   ·   ▲╌╌╌▲ │                       │ ·   ·   ▲╌╌╌▲ │
    │               │                       │               │
    │ ·   ▲   ·   · │                       │ ·   ▲   ·   · │
    │     ╎         │                       │     ╎         │
    │ ·   ▲   ·   · │                       │ ·   ▲   ·   · │
    ┼───────────────┼                       ┼───────────────┼
    Perfect: no repair is shorter than yours.

    Tuesday, 4×4, 3% moles
    You: safe, 2 flips                      Decoder: safe, 2 flips
    ┼───────────────┼                       ┼───────────────┼
    │ ·   ▲╌╌╌▲   · │                       │ ·   ▲╌╌╌▲   · │
    │               │                       │               │
    │ ·   ·   ·   · │                       │ ·   ·   ·   · │
    │               │                       │               │
    │ ·   ▲   ·   · │                       │ ·   ▲   ·   · │
    │     ╎         │                       │     ╎         │
    │ ·   ▲   ·   · │                       │ ·   ▲   ·   · │
    ┼───────────────┼                       ┼───────────────┼
    Perfect: no repair is shorter than yours.

    Tuesday, 4×4, 3% moles, try 2
    You: safe, 2 flips                      Decoder: safe, 2 flips
    ┼───────────────┼                       ┼───────────────┼
    │ ·   ▲╌╌╌▲   · │                       │ ·   ▲╌╌╌▲   · │
    │               │                       │               │
    │ ·   ·   ·   · │                       │ ·   ·   ·   · │
    │               │                       │               │
    │ ·   ▲   ·   · │                       │ ·   ▲   ·   · │
    │     ╎         │                       │     ╎         │
    │ ·   ▲   ·   · │                       │ ·   ▲   ·   · │
    ┼───────────────┼                       ┼───────────────┼
    Perfect: no repair is shorter than yours.

    Wednesday, 4×4, 3% moles
    You: safe, 2 flips                      Decoder: safe, 2 flips
    ┼───────────────┼                       ┼───────────────┼
    │ ·   ·   ·   ▲ │                       │ ·   ·   ·   ▲ │
    │             ╎ │                       │             ╎ │
    │ ·   ▲╌╌╌▲   ▲ │                       │ ·   ▲╌╌╌▲   ▲ │
    │               │                       │               │
    │ ·   ·   ·   · │                       │ ·   ·   ·   · │
    │               │                       │               │
    │ ·   ·   ·   · │                       │ ·   ·   ·   · │
    ┼───────────────┼                       ┼───────────────┼
    Perfect: no repair is shorter than yours.

    Thursday, 4×4, 3% moles
    You: safe, 2 flips                      Decoder: safe, 2 flips
    ┼─────────╎─────┼                       ┼─────────╎─────┼
    │ ·   ·   ▲   · │                       │ ·   ·   ▲   · │
    │               │                       │               │
    │ ·   ·   ·   · │                       │ ·   ·   ·   · │
    │               │                       │               │
    │ ·   ▲╌╌╌▲   · │                       │ ·   ▲╌╌╌▲   · │
    │               │                       │               │
    │ ·   ·   ▲   · │                       │ ·   ·   ▲   · │
    ┼─────────╎─────┼                       ┼─────────╎─────┼
    Perfect: no repair is shorter than yours.

    Friday, 4×4, 3% moles
    You: safe, 3 flips                      Decoder: safe, 3 flips
    ┼───────────────┼                       ┼───────────────┼
    │ ·   ·   ·   ▲ │                       │ ·   ·   ·   ▲ │
    │             ╎ │                       │             ╎ │
    │ ▲   ·   ·   ▲ │                       │ ▲   ·   ·   ▲ │
    │ ╎             │                       │ ╎             │
    │ ▲   ·   ·   · │                       │ ▲   ·   ·   · │
    │               │                       │               │
    │ ·   ·   ▲╌╌╌▲ │                       │ ·   ·   ▲╌╌╌▲ │
    ┼───────────────┼                       ┼───────────────┼
    Perfect: no repair is shorter than yours.

    Saturday, 4×4, 3% moles
    You: safe, 2 flips                      Decoder: safe, 2 flips
    ┼───────────────┼                       ┼───────────────┼
    │ ·   ·   ▲   ▲ │                       │ ·   ·   ▲   ▲ │
    │         ╎   ╎ │                       │         ╎   ╎ │
    │ ·   ·   ▲   ▲ │                       │ ·   ·   ▲   ▲ │
    │               │                       │               │
    │ ·   ·   ·   · │                       │ ·   ·   ·   · │
    │               │                       │               │
    │ ·   ·   ·   · │                       │ ·   ·   ·   · │
    ┼───────────────┼                       ┼───────────────┼
    Perfect: no repair is shorter than yours.

    Sunday, 4×4, 3% moles
    You: safe, 2 flips                      Decoder: safe, 2 flips
    ┼─╎─────────────┼                       ┼─╎─────────────┼
    │ ▲   ·   ·   · │                       │ ▲   ·   ·   · │
    │               │                       │               │
    │ ·   ·   ·   · │                       │ ·   ·   ·   · │
    │               │                       │               │
    │ ·   ·   ▲   · │                       │ ·   ·   ▲   · │
    │         ╎     │                       │         ╎     │
    │ ▲   ·   ▲   · │                       │ ▲   ·   ▲   · │
    ┼─╎─────────────┼                       ┼─╎─────────────┼
    Perfect: no repair is shorter than yours.

    Sunday, 4×4, 3% moles, try 2
    You: safe, 2 flips                      Decoder: safe, 2 flips
    ┼─╎─────────────┼                       ┼─╎─────────────┼
    │ ▲   ·   ·   · │                       │ ▲   ·   ·   · │
    │               │                       │               │
    │ ·   ·   ·   · │                       │ ·   ·   ·   · │
    │               │                       │               │
    │ ·   ·   ▲   · │                       │ ·   ·   ▲   · │
    │         ╎     │                       │         ╎     │
    │ ▲   ·   ▲   · │                       │ ▲   ·   ▲   · │
    ┼─╎─────────────┼                       ┼─╎─────────────┼
    Perfect: no repair is shorter than yours.

              You                               Decoder
    Monday      3  safe, 2 flips                  3  safe, 2 flips
    Tuesday     3  safe, 2 flips                  3  safe, 2 flips
    Wednesday   3  safe, 2 flips                  3  safe, 2 flips
    Thursday    3  safe, 2 flips                  3  safe, 2 flips
    Friday      3  safe, 3 flips                  3  safe, 3 flips
    Saturday    3  safe, 2 flips                  3  safe, 2 flips
    Sunday      3  safe, 2 flips                  3  safe, 2 flips
    Total      21                                21

    The week is a draw.
    """
  expect_output(
    "replay --seed 1 --side 4 --moles 3 sllljsjeeslhjjsjetslhjjsjeesjllsleeskhksleesjlsjlljsleesjlksjeeskllksjetskllksjeetn",
    expected,
  )
}

test "a loss is a toss-up if the decoder's repair is as short as the shortest, and only it is safe"
    with scenarios {
  expected = """
    Monday, 5×5, 6% moles
    You: east-west loop, 7 flips            Decoder: safe, 6 flips
    ┼───────────────────┼                   ┼───────────────────┼
    │ ·   ·   ▲╌╌╌▲   · │                   │ ·   ·   ▲╌╌╌▲   · │
    │                   │                   │                   │
    ██▲   ·   ·   ████▲██                   ━━▲   ·   ·   ╔═══▲━━
    │ █           █     │                   │ ║           ║     │
    │ ▲   ·   ████▲   · │                   ━━▲   ·   ·   ▲━━━━━━
    │ █       █         │                   │                   │
    │ ▲███▲   █   ·   · │                   │ ▲╌╌╌▲   ·   ·   · │
    │     █   █         │                   │                   │
    │ ·   ▲███▲   ·   · │                   │ ·   ▲╌╌╌▲   ·   · │
    ┼───────────────────┼                   ┼───────────────────┼
    Toss-up: one repair of 6 flips is safe, and another loses.

    Monday, 5×5, 6% moles, try 2
    You: safe, 6 flips                      Decoder: safe, 6 flips
    ┼───────────────────┼                   ┼───────────────────┼
    │ ·   ·   ▲╌╌╌▲   · │                   │ ·   ·   ▲╌╌╌▲   · │
    │                   │                   │                   │
    │ ▲   ·   ·   ╔═══▲ │                   ━━▲   ·   ·   ╔═══▲━━
    │ ╎           ║   ┃ │                   │ ║           ║     │
    │ ▲   ·   ·   ▲━━━┛ │                   ━━▲   ·   ·   ▲━━━━━━
    │                   │                   │                   │
    │ ▲╌╌╌▲   ·   ·   · │                   │ ▲╌╌╌▲   ·   ·   · │
    │                   │                   │                   │
    │ ·   ▲╌╌╌▲   ·   · │                   │ ·   ▲╌╌╌▲   ·   · │
    ┼───────────────────┼                   ┼───────────────────┼
    Perfect: no repair is shorter than yours.

              You                               Decoder
    Monday      0  east-west loop, 7 flips        4  safe, 6 flips
    Total       0                                 4
    Lost days: 0 avoidable, 1 bad luck
    """
  expect_output("replay --seed 85 slnshnsjnsjnskklethhjsjjsljsljsljjslke", expected)
}

test "a loss is a toss-up, and bad luck, if only the shortest of the two is safe" with scenarios {
  expected = """
    Monday, 5×5, 6% moles
    You: north-south loop, 8 flips          Shortest: safe, 7 flips
    ┼─────────────────█─┼                   ┼───────────────────┼
    ██▲   ·   ▲╌╌╌▲   ███                   │ ▲   ·   ▲╌╌╌▲   · │
    │ █                 │                   │ ╎                 │
    │ █   ·   ·   ▲   · │                   │ ·   ·   ·   ▲   · │
    │ █           ╎     │                   │ ╎           ╎     │
    ██▲   ·   ·   ▲   ▲██                   │ ▲   ·   ·   ▲   ▲ │
    │                 █ │                   │                 ╎ │
    │ ·   ▲   ·   ▲   ▲ │                   │ ·   ▲   ·   ▲   ▲ │
    │     ╎       ╎   █ │                   │     ╎       ╎     │
    │ ·   ▲   ·   ▲   █ │                   │ ·   ▲   ·   ▲   · │
    ┼─────────────────█─┼                   ┼───────────────────┼
    Toss-up: one repair of 7 flips is safe, and another loses.

              You                               Decoder
    Monday      0  north-south loop, 8 flips      0  loop both ways, 7 flips
    Total       0                                 0
    Lost days: 0 avoidable, 1 bad luck
    """
  expect_output("replay --seed 245 --shortest jjshlljsjljsljsjjsjlljshkke", expected)
}

test "a safe repair gets the toss-up too, and keeps its points" with scenarios {
  expected = """
    Monday, 5×5, 6% moles
    You: safe, 7 flips                      Decoder: safe, 5 flips
    ┼───────────────────┼                   ┼───────────────────┼
    │ ·   ·   ·   ·   ▲ │                   │ ·   ·   ·   ·   ▲ │
    │                 ╎ │                   │                 ╎ │
    │ ▲╌╌╌▲   ·   ·   ▲ │                   │ ▲╌╌╌▲   ·   ·   ▲ │
    │                   │                   │                   │
    │ ·   ·   ▲╌╌╌┏━━━┓ │                   │ ·   ·   ▲╌╌╌·   · │
    │             ║   ┃ │                   │             ╎     │
    │ ·   ·   ·   ▲   ┃ │                   │ ·   ·   ·   ▲   · │
    │             ┃   ┃ │                   │                   │
    │ ·   ·   ·   ▲═══▲ │                   │ ·   ·   ·   ▲╌╌╌▲ │
    ┼───────────────────┼                   ┼───────────────────┼
    Toss-up: one repair of 5 flips is safe, and another loses.

              You                               Decoder
    Monday      3  safe, 7 flips                  4  safe, 5 flips
    Total       3                                 4
    """
  expect_output("replay --seed 3325 ljsllljjsjljsjhhjslljje", expected)
}

test "it isn't a toss-up if both of the short repairs lose" with scenarios {
  expected = """
    Monday, 5×5, 6% moles
    You: safe, 6 flips                      Decoder: east-west loop, 5 flips
    ┼───────────────────┼                   ┼───────────────────┼
    │ ▲═══════════╗   · │                   │ ▲████████████   · │
    │ ┃           ║     │                   │ █           █     │
    ══▲   ·   ·   ▲   ▲══                   ██▲   ·   ·   ▲███▲██
    │             ┃   ┃ │                   │                   │
    │ ╔═══▲━━━▲═══▲   ┃ │                   │ ╔═══▲   ▲╌╌╌▲   · │
    │ ║               ┃ │                   │ ║   ┃             │
    ━━▲   ·   ·   ·   ┗━━                   │ ▲━━━┛   ·   ·   · │
    │                   │                   │                   │
    │ ·   ·   ·   ·   · │                   │ ·   ·   ·   ·   · │
    ┼───────────────────┼                   ┼───────────────────┼
    Lucky: a shortest repair, of 5 flips, loses.

              You                               Decoder
    Monday      3  safe, 6 flips                  0  east-west loop, 5 flips
    Total       3                                 0
    """
  expect_output("replay --seed 6511 sjljsllksjlljshkke", expected)
}

test "g gives up a stray try, and the week goes on" with scenarios {
  expected = """
    Monday, 5×5, 6% moles
    You: east-west loop, 4 flips            Decoder: safe, 3 flips
    ┼───────────────────┼                   ┼───────────────────┼
    │ ·   ·   ·   ·   · │                   │ ·   ·   ·   ·   · │
    │                   │                   │                   │
    │ ·   ·   ·   ·   · │                   │ ·   ·   ·   ·   · │
    │                   │                   │                   │
    │ ·   ·   ·   ·   · │                   │ ·   ·   ·   ·   · │
    │                   │                   │                   │
    ██████▲   ████████▲██                   ╌╌·╌╌╌▲   ·   ·   ▲╌╌
    │     █   █         │                   │                   │
    │ ·   ▲███▲   ·   · │                   │ ·   ▲╌╌╌▲   ·   · │
    ┼───────────────────┼                   ┼───────────────────┼
    Avoidable: a shortest repair, of 3 flips, is safe.

    Tuesday, 5×5, 9% moles
    ┼───────────────────┼
    │ ·  [▲]  ·   ·   ▲ │
    │                   │
    │ ▲   ▲   ·   ·   · │
    │                   │
    │ ·   ·   ▲   ·   · │
    │                   │
    │ ·   ·   ▲   ·   ▲ │
    │                   │
    │ ·   ▲   ·   ▲   ▲ │
    ┼───────────────────┼

              You                               Decoder
    Monday      0  east-west loop, 4 flips        4  safe, 3 flips
    Total       0                                 4
    Lost days: 1 avoidable, 0 bad luck
    """
  expect_output("replay --seed 8 sjnsklletege", expected)
}

test "a try that's given up isn't shown, and g does nothing on a first try or in a review"
    with scenarios {
  expected = """
    Monday, 5×5, 6% moles
    You: east-west loop, 4 flips            Decoder: safe, 3 flips
    ┼───────────────────┼                   ┼───────────────────┼
    │ ·   ·   ·   ·   · │                   │ ·   ·   ·   ·   · │
    │                   │                   │                   │
    │ ·   ·   ·   ·   · │                   │ ·   ·   ·   ·   · │
    │                   │                   │                   │
    │ ·   ·   ·   ·   · │                   │ ·   ·   ·   ·   · │
    │                   │                   │                   │
    ██████▲   ████████▲██                   ╌╌·╌╌╌▲   ·   ·   ▲╌╌
    │     █   █         │                   │                   │
    │ ·   ▲███▲   ·   · │                   │ ·   ▲╌╌╌▲   ·   · │
    ┼───────────────────┼                   ┼───────────────────┼
    Avoidable: a shortest repair, of 3 flips, is safe.

    Monday, 5×5, 6% moles, try 2
    You: safe, 3 flips                      Decoder: safe, 3 flips
    ┼───────────────────┼                   ┼───────────────────┼
    │ ·   ·   ·   ·   · │                   │ ·   ·   ·   ·   · │
    │                   │                   │                   │
    │ ·   ·   ·   ·   · │                   │ ·   ·   ·   ·   · │
    │                   │                   │                   │
    │ ·   ·   ·   ·   · │                   │ ·   ·   ·   ·   · │
    │                   │                   │                   │
    ╌╌·╌╌╌▲   ·   ·   ▲╌╌                   ╌╌·╌╌╌▲   ·   ·   ▲╌╌
    │                   │                   │                   │
    │ ·   ▲╌╌╌▲   ·   · │                   │ ·   ▲╌╌╌▲   ·   · │
    ┼───────────────────┼                   ┼───────────────────┼
    Perfect: no repair is shorter than yours.

              You                               Decoder
    Monday      0  east-west loop, 4 flips        4  safe, 3 flips
    Total       0                                 4
    Lost days: 1 avoidable, 0 bad luck
    """
  expect_output("replay --seed 8 gsjgnskllegtsjngtshhnsletshgg", expected)
}

test "a try with no hills left can be given up, and the next one takes its number" with scenarios {
  expected = """
    Monday, 5×5, 6% moles
    You: east-west loop, 4 flips            Decoder: safe, 3 flips
    ┼───────────────────┼                   ┼───────────────────┼
    │ ·   ·   ·   ·   · │                   │ ·   ·   ·   ·   · │
    │                   │                   │                   │
    │ ·   ·   ·   ·   · │                   │ ·   ·   ·   ·   · │
    │                   │                   │                   │
    │ ·   ·   ·   ·   · │                   │ ·   ·   ·   ·   · │
    │                   │                   │                   │
    ██████▲   ████████▲██                   ╌╌·╌╌╌▲   ·   ·   ▲╌╌
    │     █   █         │                   │                   │
    │ ·   ▲███▲   ·   · │                   │ ·   ▲╌╌╌▲   ·   · │
    ┼───────────────────┼                   ┼───────────────────┼
    Avoidable: a shortest repair, of 3 flips, is safe.

    Monday, 5×5, 6% moles, try 2
    ┼───────────────────┼
    │ ·   ·   ·   ·   · │
    │                   │
    │ ·   ·   ·   ·   · │
    │                   │
    │ ·   ·   ·   ·   · │
    │                   │
    │ ·  [▲]  ·   ·   ▲ │
    │                   │
    │ ·   ▲   ▲   ·   · │
    ┼───────────────────┼

              You                               Decoder
    Monday      0  east-west loop, 4 flips        4  safe, 3 flips
    Total       0                                 4
    Lost days: 1 avoidable, 0 bad luck
    """
  expect_output("replay --seed 8 sjnsklletsjnskllgtu", expected)
}

test "Sunday's try can be given up, and g does nothing once the week is over" with scenarios {
  expected = """
    Monday, 4×4, 3% moles
    You: safe, 2 flips                      Decoder: safe, 2 flips
    ┼───────────────┼                       ┼───────────────┼
    │ ·   ·   ·   · │                       │ ·   ·   ·   · │
    │               │                       │               │
    │ ·   ·   ▲╌╌╌▲ │                       │ ·   ·   ▲╌╌╌▲ │
    │               │                       │               │
    │ ·   ▲   ·   · │                       │ ·   ▲   ·   · │
    │     ╎         │                       │     ╎         │
    │ ·   ▲   ·   · │                       │ ·   ▲   ·   · │
    ┼───────────────┼                       ┼───────────────┼
    Perfect: no repair is shorter than yours.

    Tuesday, 4×4, 3% moles
    You: safe, 2 flips                      Decoder: safe, 2 flips
    ┼───────────────┼                       ┼───────────────┼
    │ ·   ▲╌╌╌▲   · │                       │ ·   ▲╌╌╌▲   · │
    │               │                       │               │
    │ ·   ·   ·   · │                       │ ·   ·   ·   · │
    │               │                       │               │
    │ ·   ▲   ·   · │                       │ ·   ▲   ·   · │
    │     ╎         │                       │     ╎         │
    │ ·   ▲   ·   · │                       │ ·   ▲   ·   · │
    ┼───────────────┼                       ┼───────────────┼
    Perfect: no repair is shorter than yours.

    Wednesday, 4×4, 3% moles
    You: safe, 2 flips                      Decoder: safe, 2 flips
    ┼───────────────┼                       ┼───────────────┼
    │ ·   ·   ·   ▲ │                       │ ·   ·   ·   ▲ │
    │             ╎ │                       │             ╎ │
    │ ·   ▲╌╌╌▲   ▲ │                       │ ·   ▲╌╌╌▲   ▲ │
    │               │                       │               │
    │ ·   ·   ·   · │                       │ ·   ·   ·   · │
    │               │                       │               │
    │ ·   ·   ·   · │                       │ ·   ·   ·   · │
    ┼───────────────┼                       ┼───────────────┼
    Perfect: no repair is shorter than yours.

    Thursday, 4×4, 3% moles
    You: safe, 2 flips                      Decoder: safe, 2 flips
    ┼─────────╎─────┼                       ┼─────────╎─────┼
    │ ·   ·   ▲   · │                       │ ·   ·   ▲   · │
    │               │                       │               │
    │ ·   ·   ·   · │                       │ ·   ·   ·   · │
    │               │                       │               │
    │ ·   ▲╌╌╌▲   · │                       │ ·   ▲╌╌╌▲   · │
    │               │                       │               │
    │ ·   ·   ▲   · │                       │ ·   ·   ▲   · │
    ┼─────────╎─────┼                       ┼─────────╎─────┼
    Perfect: no repair is shorter than yours.

    Friday, 4×4, 3% moles
    You: safe, 3 flips                      Decoder: safe, 3 flips
    ┼───────────────┼                       ┼───────────────┼
    │ ·   ·   ·   ▲ │                       │ ·   ·   ·   ▲ │
    │             ╎ │                       │             ╎ │
    │ ▲   ·   ·   ▲ │                       │ ▲   ·   ·   ▲ │
    │ ╎             │                       │ ╎             │
    │ ▲   ·   ·   · │                       │ ▲   ·   ·   · │
    │               │                       │               │
    │ ·   ·   ▲╌╌╌▲ │                       │ ·   ·   ▲╌╌╌▲ │
    ┼───────────────┼                       ┼───────────────┼
    Perfect: no repair is shorter than yours.

    Saturday, 4×4, 3% moles
    You: safe, 2 flips                      Decoder: safe, 2 flips
    ┼───────────────┼                       ┼───────────────┼
    │ ·   ·   ▲   ▲ │                       │ ·   ·   ▲   ▲ │
    │         ╎   ╎ │                       │         ╎   ╎ │
    │ ·   ·   ▲   ▲ │                       │ ·   ·   ▲   ▲ │
    │               │                       │               │
    │ ·   ·   ·   · │                       │ ·   ·   ·   · │
    │               │                       │               │
    │ ·   ·   ·   · │                       │ ·   ·   ·   · │
    ┼───────────────┼                       ┼───────────────┼
    Perfect: no repair is shorter than yours.

    Sunday, 4×4, 3% moles
    You: safe, 2 flips                      Decoder: safe, 2 flips
    ┼─╎─────────────┼                       ┼─╎─────────────┼
    │ ▲   ·   ·   · │                       │ ▲   ·   ·   · │
    │               │                       │               │
    │ ·   ·   ·   · │                       │ ·   ·   ·   · │
    │               │                       │               │
    │ ·   ·   ▲   · │                       │ ·   ·   ▲   · │
    │         ╎     │                       │         ╎     │
    │ ▲   ·   ▲   · │                       │ ▲   ·   ▲   · │
    ┼─╎─────────────┼                       ┼─╎─────────────┼
    Perfect: no repair is shorter than yours.

              You                               Decoder
    Monday      3  safe, 2 flips                  3  safe, 2 flips
    Tuesday     3  safe, 2 flips                  3  safe, 2 flips
    Wednesday   3  safe, 2 flips                  3  safe, 2 flips
    Thursday    3  safe, 2 flips                  3  safe, 2 flips
    Friday      3  safe, 3 flips                  3  safe, 3 flips
    Saturday    3  safe, 2 flips                  3  safe, 2 flips
    Sunday      3  safe, 2 flips                  3  safe, 2 flips
    Total      21                                21

    The week is a draw.
    """
  expect_output(
    "replay --seed 1 --side 4 --moles 3 sllljsjeeslhjjsjeesjllsleeskhksleesjlsjlljsleesjlksjeeskllksjetskgeg",
    expected,
  )
}
