// These tests run the real main on a simulated machine.
import server/scenarios { run_command }

fn with_program(scene: fn()) { scenarios.run(main, autostart: false, scene) }

test "practice prints a row for each side at each rate" with scenarios {
  with_program(() => {
    run = run_command("practice --gardens 40 --side 3 --side 4 --moles 0 --moles 100")
    expect run.exit_code == 0 and run.stderr.starts_with("Scored in ")

    // If every edge is dug there's no hill, and each seam is crossed once for each row or column.
    expect run.stdout.lines() == [
      " side  moles    gardens       safe   loop E-W   loop N-S  both ways  win rate",
      "    3     0%         40         40          0          0          0   100.00%",
      "    4     0%         40         40          0          0          0   100.00%",
      "    3   100%         40          0          0          0         40     0.00%",
      "    4   100%         40         40          0          0          0   100.00%",
    ]
  })
}

test "a number that's out of range is refused" with scenarios {
  option = each("--side 2", "--side 1025", "--moles 101", "--moles -1", "--gardens 0", "--seed -1")
  with_program(() => {
    run = run_command("practice {option}")
    expect run.exit_code == 2 and run.stdout == "" and run.stderr.contains(option.cut(' ').0)
  })
}
