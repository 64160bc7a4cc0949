import ../game/game { Setup }
import ../players { after_days, lost_monday, safe_monday, seed_8 }

test "the moves that are printed read back the same" (moves: List<Move>) {
  line = arguments(Game.replay(Setup { seed: 7, side: 3, moles: 30 }, moves))
  letters = line.strip_prefix("replay --seed 7 --side 3 --moles 30") else panic("it lost an option")
  expect parse_moves(letters.trim()) == moves
}

test "a game of any length is printed with as many of its first moves as fit in an argument" (
  pattern: List<Move>,
) {
  set_time_limit(120s)
  count = each(1, 131_070, 131_071, 131_072, 300_000)

  // Once the week is over, a move costs little.
  var game = after_days(Setup { seed: 7, side: 3, moles: 1 }, 7)
  while game.moves.size < count {
    for move in (pattern + [Move.east]).first_items(count - game.moves.size) { game.play(move) }
  }

  line = arguments(game)
  letters = line.words().last() else panic("it printed nothing")

  // Linux allows an argument 128 KiB, with the zero that ends it.
  expect letters.size == min(game.moves.size, 128 * 1024 - 1)
  expect letters.bytes == game.moves[..letters.size].map(move => move.letter)

  // The player is warned exactly when some are left out.
  var expected: List<Text> = ["To see this game again: moles {line}"]
  if letters.size < game.moves.size {
    expected.insert(0, "Only the first 131,071 moves fit in a replay.")
  }

  expect instructions(game) == expected
}

test "a letter that isn't a move is refused" {
  expect parse_moves("hjé") fails UnknownMove { letter: 'é' }
}

test "a garden that's under way shows its hills, and not its tunnels" {
  expect transcript(Game.replay(Setup { seed: 1 }, parse_moves("sk"))).join("\n") == """
    Monday, 5×5, 6% moles
    ┼─┃─────────────────┼
    │ ╹   ·   ·   ·   · │
    │                   │
    │ ▲   ·   ·   ·   ▲ │
    │                   │
    │ ·   ·   ·   ·   · │
    │                   │
    │ ▲   ▲   ·   ·   · │
    │                   │
    │[╻]  ·   ·   ·   · │
    ┼─┃─────────────────┼

              You                               Decoder
    Total       0                                 0
    """
}

test "the shortest repair changes only the right-hand pictures and their titles" (seed: u64) {
  game = after_days(Setup { seed, side: 5, moles: 20 }, 1)
  (usual, other) = (transcript(game, :decoder), transcript(game, :shortest))
  expect other[1].ends_with(
    "Shortest: {report.attempt_text(game.scored_tries()[0].outcome.shortest)}"
  )
  expect usual[0] == other[0] and usual[13..] == other[13..]
  for row in 1..13 {
    expect usual[row].char_list()[..40] == other[row].char_list()[..40]
  }
}

test "a try that's under way follows the earlier ones, and shows just the garden that was dealt" {
  dealt = transcript(Game(seed_8))
  first = transcript(Game.replay(seed_8, parse_moves(lost_monday)))
  again = transcript(Game.replay(seed_8, parse_moves("{lost_monday}t")))
  expect again[..15] == first[..15] and again[15] == "Monday, 5×5, 6% moles, try 2"
  expect again[16..28] == dealt[1..13] and again[28..] == first[15..]
}

test "a later try is shown as it would be if it were the first, but for its heading" {
  comparison = each(Comparison.all)
  (first, second) = each((lost_monday, safe_monday), (safe_monday, lost_monday))
  alone = transcript(Game.replay(seed_8, parse_moves(second)), comparison)
  both = transcript(Game.replay(seed_8, parse_moves("{first}t{second}")), comparison)
  expect both[15] == "{alone[0]}, try 2" and both[16..30] == alone[1..15]
}
