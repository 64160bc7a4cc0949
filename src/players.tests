// A simple player for tests, which sees only the board, and a day that many tests play.
import ./game/game { Game, Move, Setup }

// Two ways to dig and hand in seed 8's Monday, as a replay's letters. One loses in 4 flips, and the
// other is safe in 3.
pub const seed_8 = Setup { seed: 8 }
pub const lost_monday = "sjnsklle"
pub const safe_monday = "shhnsle"

// Returns the keys that make these moves on the screen.
pub fn keys_for(letters: Str) -> Text {
  letters.replace("s", " ").replace("n", "\t").replace("e", "\r")
}

// Pushes a hill to another by the short way in each direction, until none is left.
pub fn clear_hills(edit game: Game) {
  torus = game.board.torus()
  while not game.board.hills().is_empty() {
    if not game.board.is_digging {
      game.play(:next_hill)
      game.play(:spade)
    }

    from = game.board.cursor
    offsets = game.board.hills()
      .filter(hill => hill != from)
      .map(
        hill => (
          short_way(torus.column(hill) - torus.column(from), torus.side),
          short_way(torus.row(hill) - torus.row(from), torus.side),
        )
      )
    (dx, dy) = offsets.min_by(((x, y)) => x.abs() + y.abs()) else panic("hills come in pairs")
    game.play(
      if dx > 0 { :east } else if dx < 0 { :west } else if dy > 0 { :south } else { :north }
    )
  }
}

fn short_way(offset: Int, side: Int) -> Int { (offset + side / 2).floor_mod(side) - side / 2 }

// Plays and hands in that many gardens, and moves on from each.
pub fn after_days(setup: Setup, days: Int) -> Game {
  var game = Game(setup)
  for _ in 0..days {
    clear_hills(edit game)
    game.play(:enter)
    game.play(:enter)
  }

  game
}
