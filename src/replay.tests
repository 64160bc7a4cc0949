import ./game { Setup }
import ./players { after_days }

test "the moves that are printed read back the same" (moves: List<Move>) {
  line = arguments(Game.replay(Setup { seed: 7, side: 3, moles: 30 }, moves))
  letters = line.strip_prefix("replay --seed 7 --side 3 --moles 30") else panic("it lost an option")
  expect parse_moves(letters.trim()) == moves
}

test "a letter that isn't a move is refused" {
  expect parse_moves("hjé") fails UnknownMove { letter: 'é' }
}

test "a garden that's under way shows its hills, and not its tunnels" {
  expect transcript(Game.replay(Setup { seed: 1 }, parse_moves("sk"))).join("\n") == """
    Monday, 5×5, 6% moles
    ┼─┃─────────────────┼
    │ ╹   ·   ·   ·   · │
    │                   │
    │ ▲   ·   ·   ·   ▲ │
    │                   │
    │ ·   ·   ·   ·   · │
    │                   │
    │ ▲   ▲   ·   ·   · │
    │                   │
    │[╻]  ·   ·   ·   · │
    ┼─┃─────────────────┼

              You                               Decoder
    Total       0                                 0
    """
}

test "the shortest repair changes only the right-hand pictures and their titles" (seed: u64) {
  game = after_days(Setup { seed, side: 5, moles: 20 }, 1)
  (usual, other) = (transcript(game, :decoder), transcript(game, :shortest))
  expect other[1].ends_with("Shortest: {report.attempt_text(game.outcomes[0].shortest)}")
  expect usual[0] == other[0] and usual[13..] == other[13..]
  for row in 1..13 {
    expect usual[row].char_list()[..40] == other[row].char_list()[..40]
  }
}
