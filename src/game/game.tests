import ../display/replay
import ../garden/torus { Direction }
import ../players { after_days, clear_hills, lost_monday, safe_monday, seed_8 }
import ../screens/app { App }
import ../sessions { press }

test "a garden can't be handed in while it has hills" {
  game = Game.replay(Setup { seed: 1 }, [:enter])
  expect game.phase == :digging and game.scored_tries().is_empty()
}

test "a repair can't be changed once the tunnels are shown" {
  var game = Game(Setup { seed: 1 })
  clear_hills(edit game)
  game.play(:enter)
  handed_in = game.board
  game.play(each(Move.all.filter(move => move is not :enter | :try_again)))
  expect game.phase == :reviewing and game.board == handed_in
  expect game.scored_tries().size == 1
    and game.scored_tries()[0].outcome.player.repair == handed_in.repair
}

test "a week has seven gardens, and then nothing changes" {
  var game = after_days(Setup { seed: 1 }, 7)
  game.play(each(Move.all))
  expect game.phase == :over
  expect game.scored_tries().map(scored => scored.outcome.moles.torus.side) == [5, 5, 7, 7, 9, 9, 9]
}

test "any setup deals a garden with hills to join" (seed: u64) {
  side = each(3, 8)
  game = Game(Setup { seed, side, moles: each(1, 50) })
  expect game.board.torus().side == side and game.board.hills().size >= 4
}

test "a seed and the moves give the same game again" (seed: u64, moves: List<Move>) {
  var game = Game(Setup { seed })
  for _ in 0..2 {
    for move in moves { game.play(move) }
    if game.phase == :digging { clear_hills(edit game) }
    game.play(:enter)
    game.play(:enter)
  }

  expect Game.replay(game.setup, game.moves) == game
}

test "t does nothing while digging, on a first try or a later one" (seed: u64) {
  var game = Game(Setup { seed })
  if each(false, true) {
    clear_hills(edit game)
    for move in [Move.enter, :try_again] { game.play(move) }
  }

  for move in [Move.spade, :east] { game.play(move) }
  before = copy game
  game.play(:try_again)
  expect game == Game { ..before, moves: game.moves }
}

test "every try starts as the day did, and only the first scores" (seed: u64, detour: List<Move>) {
  set_time_limit(120s)
  setup = Setup { seed, side: 4, moles: 20 }
  var game = Game(setup), plain = Game(setup)
  for day in Day.all {
    dealt = copy plain
    clear_hills(edit plain)
    plain.play(:enter)
    for number in 1..=3 {
      expect game.day == day and game.try_number == number and game.phase == :digging
      expect game.board == dealt.board and game.secret == dealt.secret
      if number > 1 {
        for move in [Move.spade] + detour.filter(move => move != :enter) {
          game.play(move)
          if move == :give_up { game.play(:try_again) }
        }
      }

      clear_hills(edit game)
      game.play(:enter)
      latest = game.tries[3 * Int(day) + number - 1]
      expect latest.day == day and latest.number == number
      expect latest.outcome.player.repair == game.board.repair
      expect game.scored_tries() == plain.scored_tries()
      game.play(if number < 3 { :try_again } else { :enter })
    }

    plain.play(:enter)
  }

  expect game.phase == :over and game.tries.size == 21
}

test "however far a later try has got, one move puts the whole game back as it was before t" (
  seed: u64,
  detour: List<Move>,
) {
  set_time_limit(120s)
  var game = after_days(Setup { seed, side: 4, moles: 20 }, each(0, 6))
  for _ in 1..=2 {
    clear_hills(edit game)
    game.play(:enter)
    review = copy game
    for move in [Move.try_again, :spade] + detour {
      var next = copy game
      next.play(move)
      if next.phase == :digging { game = next }
    }

    expect game.has_a_move_back_to(review)
    clear_hills(edit game)
    expect game.has_a_move_back_to(review)
  }
}

fn Game.has_a_move_back_to(self, earlier: Game) -> Bool {
  Move.all.any(move => {
    var next = copy self
    next.play(move)
    next == Game { ..earlier, moves: next.moves }
  })
}

test "a later try has its own verdict, and neither wins a lost day nor loses a won one" {
  (first, second, points, lost) =
    each((lost_monday, safe_monday, (0, 4), 1), (safe_monday, lost_monday, (3, 3), 0))
  game = Game.replay(seed_8, replay.parse_moves("{first}t{second}e"))
  expect game.tries.map(played => played.outcome.player.verdict == :safe) == [lost == 0, lost == 1]
  expect (game.player_points(), game.decoder_points()) == points
  expect game.lost_days() == LostDays { avoidable: lost, bad_luck: 0 }
}

// If this fails, the games that people have shared no longer replay.
test "a seed keeps its gardens from one release to the next" {
  game = after_days(Setup { seed: 1 }, 7)
  expect game.scored_tries()[0].outcome.moles.hills() == [0, 5, 9, 15, 16, 20]
  expect game.scored_tries().map(scored => scored.outcome.moles.size()) == [3, 5, 9, 5, 14, 9, 17]
  expect (game.player_points(), game.decoder_points()) == (9, 24)
}

test "the hills are where an odd number of tunnels meet" (seed: u64, moves: List<Move>) {
  var game = Game(Setup { seed, side: 4, moles: 20 })
  for move in [Move.spade] + moves {
    game.play(move)

    // Count the ends of each dug edge, with no help from the torus.
    var ends = List.filled(16, 0)
    for edge, is_dug in game.secret.dug {
      if is_dug == game.board.repair.dug[edge] { continue }
      (x, y) = (edge / 2 % 4, edge / 8)
      ends[4 * y + x] += 1
      ends[if edge % 2 == 0 { 4 * y + (x + 1) % 4 } else { 4 * ((y + 1) % 4) + x }] += 1
    }

    expect game.board.hills() == List.filled_by(16, i => Spot(i)).filter(i => ends[i] % 2 == 1)
  }
}

// Returns the same game with a ring and a loop around the world added to today's tunnels. That
// changes the verdict on any repair, and no hill.
fn Game.with_other_tunnels(self, ring_at: Int) -> Game {
  var secret = copy @secret, spot = ring_at % @secret.torus.spot_count()
  torus = secret.torus
  for way in Direction.all {
    secret.flip(torus.edge(spot, way))
    spot = torus.step(spot, way)
  }

  for column in 0..torus.side {
    secret.flip(torus.edge(torus.spot_at(column, torus.row(spot)), :east))
  }

  Game { ..self, secret }
}

// Presses a key in both games, and compares the screens, with their colors, and what a quit and a
// replay would print.
fn expect_the_same_after(key: Str, edit real: App, edit imagined: App, size: (Int, Int)) {
  expect press(edit real, key, size).runs() == press(edit imagined, key, size).runs()
  if real.game.phase != :digging { return }

  expect replay.transcript(real.game) == replay.transcript(imagined.game)
  expect replay.arguments(real.game) == replay.arguments(imagined.game)
}

test "nothing that's shown before the review tells two gardens with the same hills apart" (
  seed: u64,
  ring_at: u8,
  choices: List<u8>,
) {
  set_time_limit(120s)
  (days, size) = each((0, (80, 24)), (1, (20, 10)))
  var real = App { game: after_days(Setup { seed }, days) }
  var imagined = App { game: real.game.with_other_tunnels(ring_at) }

  expect_the_same_after("\r", edit real, edit imagined, size)
  for choice in choices.first_items(8) {
    expect_the_same_after("{Char("hjkl \tucrstg"[choice % 12])}", edit real, edit imagined, size)
  }

  var ahead = copy real.game
  clear_hills(edit ahead)
  for move in ahead.moves[real.game.moves.size..] {
    key = if move == :spade { " " } else { "{Char(move.letter)}" }
    expect_the_same_after(key, edit real, edit imagined, size)
  }

  // Nor does the film, which shows that the decoder is told no more.
  expect_the_same_after("\r", edit real, edit imagined, size)
  expect real.game.phase == :reviewing and real.film == imagined.film
  expect real.game.scored_tries()[days].outcome.decoder.repair
    == imagined.game.scored_tries()[days].outcome.decoder.repair
  expect real.game.scored_tries()[days].outcome.shortest.repair
    == imagined.game.scored_tries()[days].outcome.shortest.repair

  // The review does.
  expect press(edit real, "\r", (80, 24)).runs() != press(edit imagined, "\r", (80, 24)).runs()
}
