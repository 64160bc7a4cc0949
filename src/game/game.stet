// A game is a week, with a garden for each day. It uses no clock and no randomness but its seed, so
// the same setup and moves always give the same game.
import random
import ../garden/torus { Direction, Spot, Torus, min_side }
import ../garden/tunnels { Tunnels }
import ../shortest/shortest
import ./board { Board }
import ./outcome { Outcome, points_by_the_rules }

// These keep a garden playable by hand, and make sure that one with hills can be dealt.
pub type PlaySide = Int where min_side <= it <= 32
pub type PlayMoles = Int where 1 <= it <= 50

// The week ends a little above 10%, where a larger garden stops helping the decoder.
pub table Day | title: Str  | side: PlaySide | moles: PlayMoles {
  monday      | "Monday"    | 5              | 6
  tuesday     | "Tuesday"   | 5              | 9
  wednesday   | "Wednesday" | 7              | 7
  thursday    | "Thursday"  | 7              | 10
  friday      | "Friday"    | 9              | 8
  saturday    | "Saturday"  | 9              | 10
  sunday      | "Sunday"    | 9              | 12
}

// A garden with fewer hills has nothing to decide.
const min_hills = 4

// A side or a rate that's given here replaces each day's own.
pub data Setup { seed: u64, side: PlaySide? = none, moles: PlayMoles? = none }

pub table Move | letter: u8 {
  west         | 'h'
  south        | 'j'
  north        | 'k'
  east         | 'l'
  spade        | 's'
  next_hill    | 'n'
  undo         | 'u'
  enter        | 'e'
  try_again    | 't'
  give_up      | 'g'
}

pub type Phase = digging | reviewing | over

// A try that's been handed in. Each day's are numbered from 1.
pub data Try { day: Day, number: Int, outcome: Outcome }

// Only a day's first try scores, since the later ones are dug with the tunnels known.
pub fn is_first_try(number: Int) -> Bool { number == 1 }

pub type Game {
  pub readonly setup: Setup,
  pub readonly day: Day = :monday,
  pub readonly try_number: Int = 1,
  pub readonly phase: Phase = :digging,
  pub readonly board: Board,
  pub readonly tries: List<Try> = [],
  pub readonly moves: List<Move> = [],

  // Other modules see today's tunnels only in an Outcome, once the repair is handed in.
  secret: Tunnels,

  // While a later try is dug, this is the board that was last handed in. Giving up goes back to it.
  set_aside: Board? = none,
}
  claim @board.torus() == @secret.torus and @board.first_hills == @secret.hills()

  claim @try_number >= 1

  // No day is scored twice or skipped, and none is handed in with hills.
  claim @scored_tries().size == Int(@day) + Int(@phase != :digging or @try_number > 1)
  claim every index, scored in @scored_tries() { Int(scored.day) == index }
  claim every played in @tries { played.outcome.player.verdict != :hills_left }

  // What was judged is the garden that was played, and the repair that's on the board.
  claim if @phase == :reviewing { @last_handed_in(@try_number, @board) }

  claim (@set_aside is not none) == (@phase == :digging and @try_number > 1)
  claim if @set_aside is some(earlier) { @last_handed_in(@try_number - 1, earlier) }

spec fn Game.last_handed_in(self, number: Int, board: Board) -> Bool {
  @tries.last() is some(latest)
    and latest.day == @day
    and latest.number == number
    and latest.outcome.moles == @secret
    and latest.outcome.player.repair == board.repair
    and board.torus() == @secret.torus
    and board.first_hills == @secret.hills()
    and (number > 1 or @scored_tries().last() == latest)
}

pub fn Game.new(setup: Setup) -> Game uses nothing {
  claim result.setup == setup and result.moves.is_empty()
  claim result.try_number == 1 and result.has_a_new_board()

  secret = setup.deal(:monday)
  Game { setup, board: Board(secret.torus, secret.hills()), secret }
}

pub fn Game.replay(setup: Setup, moves: [Move]) -> Game uses nothing {
  claim result.setup == setup and result.moves == moves

  // However the week has gone, today's tunnels come from the setup and the day alone.
  claim result.secret == setup.deal(result.day)

  // Without `t`, every try is a first one, so every try scores.
  claim moves.has(:try_again) or result.scored_tries() == result.tries

  var game = Game(setup)
  for done, move in moves {
    invariant game.secret == setup.deal(game.day)
    invariant moves[..done].has(:try_again)
      or (game.try_number == 1 and game.scored_tries() == game.tries)

    game.play(move)
  }

  game
}

spec fn Game.has_a_new_board(self) -> Bool { @board == Board(@secret.torus, @secret.hills()) }

pub fn Setup.side_on(self, day: Day) -> PlaySide { @side else day.side }
pub fn Setup.moles_on(self, day: Day) -> PlayMoles { @moles else day.moles }

// Each day has its own stream, so the gardens don't depend on how earlier ones were played.
fn Setup.deal(self, day: Day) -> Tunnels {
  var tunnels = Tunnels.new(Torus { side: @side_on(day) })
  var rng = random.stream(@seed, Int(day))
  while tunnels.hills().size < min_hills { tunnels.dig_at_random(edit rng, @moles_on(day)) }
  tunnels
}

pub fn Game.can_give_up(self) -> Bool {
  claim result == (@phase == :digging and @try_number > 1)

  @set_aside is not none
}

pub fn Game.play(edit self, move: Move) uses nothing {
  // Every move is recorded, and none changes a result that's in the score.
  claim @setup == old @setup and @moves == old @moves + [move]
  claim (old self).scored_tries().is_prefix_of(@scored_tries())

  // A day keeps the tunnels that it was dealt.
  claim @secret == if @day == old @day { old @secret } else { @setup.deal(@day) }

  // This is what each move does, and when. At any other time it does nothing.
  spec before = old self
  claim match (move, before.phase) {
    (:enter, :digging) if before.board.hills().is_empty() => @has_handed_in(before)
    (:enter, :reviewing) => @has_left_the_day(before)
    (:try_again, :reviewing) => @has_started_the_next_try(before)
    (:give_up, :digging) if before.try_number > 1 => @has_given_up(before)
    (:west | :south | :north | :east | :spade | :next_hill | :undo, :digging) =>
      identical(self, Game { ..before, board: @board, moves: @moves })
    else => identical(self, Game { ..before, moves: @moves })
  }

  @moves.push(move)
  match (move, @phase) {
    (:west, :digging) => @board.walk(:west)
    (:south, :digging) => @board.walk(:south)
    (:north, :digging) => @board.walk(:north)
    (:east, :digging) => @board.walk(:east)
    (:spade, :digging) => @board.toggle_spade()
    (:next_hill, :digging) => @board.jump_to_next_hill()
    (:undo, :digging) => @board.undo()
    (:enter, :digging) if @board.hills().is_empty() => @hand_in()
    (:enter, :reviewing) => @start_next_day()
    (:try_again, :reviewing) => @start_next_try()
    (:give_up, :digging) if @can_give_up() => @give_up()
    else => {}
  }
}

// A hand-in adds one try, which goes into the score if it's the day's first. Its shortest repair is
// chosen from the hills alone.
spec fn Game.has_handed_in(self, before: Game) -> Bool {
  (@day, @try_number, @phase) == (before.day, before.try_number, Phase.reviewing)
    and @board == before.board
    and @tries.last() is some(latest)
    and @tries == before.tries + [latest]
    and @scored_tries() == before.scored_tries() + (if @try_number == 1 { [latest] } else { [] })
    and latest.outcome.shortest.repair
      == shortest.repair(before.board.torus(), before.board.first_hills)
}

// The next day starts on a new board. After Sunday, the week is over.
spec fn Game.has_left_the_day(self, before: Game) -> Bool {
  if before.day == :sunday {
    return identical(self, Game { ..before, phase: :over, moves: @moves })
  }

  (Int(@day), @try_number, @phase) == (Int(before.day) + 1, 1, Phase.digging)
    and @has_a_new_board()
    and @tries == before.tries
}

// The next try starts on a new board, and the one that was handed in is set aside.
spec fn Game.has_started_the_next_try(self, before: Game) -> Bool {
  (@day, @try_number, @phase) == (before.day, before.try_number + 1, Phase.digging)
    and @has_a_new_board()
    and @set_aside == before.board
    and @tries == before.tries
}

// Giving up goes back to the review of the board that was set aside.
spec fn Game.has_given_up(self, before: Game) -> Bool {
  (@day, @try_number, @phase) == (before.day, before.try_number - 1, Phase.reviewing)
    and before.set_aside == @board
    and @tries == before.tries
}

fn Game.hand_in(edit self) {
  require @phase == :digging
  proved require @board.hills().is_empty()

  prove every spot in 0..@secret.torus.spot_count() { not @board.has_hill(spot) }
  prove every spot in 0..@secret.torus.spot_count() {
    @secret.has_hill(spot) == @board.repair.has_hill(spot)
  }

  fewest_flips = shortest.repair(@board.torus(), @board.first_hills)
  outcome = Outcome(@secret, @board.repair, fewest_flips)
  @tries.push(Try { day: @day, number: @try_number, outcome })
  @set_aside = none
  @phase = :reviewing
}

fn Game.give_up(edit self) {
  require @can_give_up()
  claim never panics

  @board = @set_aside.take() else panic("a later try has a board set aside")
  @try_number -= 1
  @phase = :reviewing
}

fn Game.start_next_try(edit self) {
  require @phase == :reviewing

  @set_aside = replace(edit @board, Board(@secret.torus, @secret.hills()))
  @try_number += 1
  @phase = :digging
}

fn Game.start_next_day(edit self) {
  require @phase == :reviewing

  day = Day.all.get(Int(@day) + 1) else {
    @phase = :over
    return
  }

  @secret = @setup.deal(day)
  @board = Board(@secret.torus, @secret.hills())
  @day = day
  @try_number = 1
  @phase = :digging
}

// Returns the tries that make up the score, which are one for each day so far.
pub fn Game.scored_tries(self) -> List<Try> {
  claim result == @tries.filter(played => played.number == 1)

  @tries.filter(played => is_first_try(played.number))
}

pub fn Game.player_points(self) -> Int {
  claim result == @scored_tries().sum(scored => {
    points_by_the_rules(scored.outcome.player, scored.outcome.decoder)
  })

  @total(outcome => outcome.player_points())
}

pub fn Game.decoder_points(self) -> Int {
  claim result == @scored_tries().sum(scored => {
    points_by_the_rules(scored.outcome.decoder, scored.outcome.player)
  })

  @total(outcome => outcome.decoder_points())
}

// The title bar asks for the totals after every key, so this doesn't copy the scored tries.
inline fn Game.total(self, points: fn(Outcome) -> Int) -> Int {
  @tries.sum(played => if is_first_try(played.number) { points(played.outcome) } else { 0 })
}

pub data LostDays { avoidable: Int, bad_luck: Int }

pub fn Game.lost_days(self) -> LostDays {
  claim result.avoidable == @scored_tries().count(scored => scored.outcome.was_avoidable())

  // Every lost day is counted once, and no other day is.
  claim result.avoidable + result.bad_luck
    == @scored_tries().count(scored => scored.outcome.player.verdict != :safe)

  scored_tries = @scored_tries()
  var lost = LostDays { avoidable: 0, bad_luck: 0 }
  for done, scored in scored_tries {
    invariant lost.avoidable == scored_tries[..done].count(each => each.outcome.was_avoidable())
    invariant lost.avoidable + lost.bad_luck
      == scored_tries[..done].count(each => each.outcome.player.verdict != :safe)

    match scored.outcome.lesson().loss {
      none => {}
      some(:avoidable) => lost.avoidable += 1
      some(:bad_luck) => lost.bad_luck += 1
    }
  }

  lost
}

// The board never sees the tunnels, but at every point in a game, it has just the hills that the
// tunnels and the repair leave between them.
pub fn board_has_the_true_hills(game: Game, spot: Spot) -> Bool {
  require spot < game.board.torus().spot_count()
  claim result

  var ground = copy game.secret
  ground.apply(game.board.repair)
  game.board.has_hill(spot) == ground.has_hill(spot)
}

// Until the hand-in, every step and every undo reaches the board. So what Board claims of them is
// true in a game too.
pub fn steps_and_undo_reach_the_board(game: Game, step: Move, way: Direction) -> Bool {
  require game.phase == :digging, step.name == way.name
  claim result

  var after_step = copy game, walked = copy game.board
  after_step.play(step)
  walked.walk(way)

  var after_undo = copy game, undone = copy game.board
  after_undo.play(:undo)
  undone.undo()
  after_step.board == walked and after_undo.board == undone
}

// Say that the moles had dug other tunnels, with the same hills. Until the repair is handed in, a
// move leaves the two games the same in everything but those tunnels, and the earlier tries that
// were judged against them.
pub fn moves_ignore_the_tunnels(game: Game, other: Game, move: Move) -> ProofOnly<Bool> {
  require game.phase == :digging
  claim result

  var real = copy game, imagined = copy other
  real.play(move)
  imagined.play(move)
  proof_only(
    not game.is_played_like(other)
      or (real.phase == imagined.phase
        and (real.phase != :digging or real.is_played_like(imagined)))
  )
}

spec fn Game.is_played_like(self, other: Game) -> Bool {
  (@setup, @day, @try_number, @phase) == (other.setup, other.day, other.try_number, other.phase)
    and @board == other.board
    and @set_aside == other.set_aside
    and @moves == other.moves
}
