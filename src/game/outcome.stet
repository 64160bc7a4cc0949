// How a garden ended: the three repairs, the verdict on each, the lesson and the points.
import ../garden/torus { Spot, Torus }
import ../garden/tunnels { Tunnels, Verdict }
import ../plain_decoder/decoder { Decoder }
import ../shortest/moats { have_the_same_hills, is_shortest, shortest_repairs_are_as_long }

pub const points_for_safe = 3
pub const points_for_shorter = 1

// `ground` is what's dug once the repair has been made.
pub type Attempt {
  pub readonly repair: Tunnels,
  pub readonly ground: Tunnels,
  pub readonly verdict: Verdict,
}

pub type Outcome {
  pub readonly moles: Tunnels,
  pub readonly player: Attempt,
  pub readonly decoder: Attempt,
  pub readonly shortest: Attempt,
}
  // All three repair the same tunnels, and have the same judge.
  claim is_judged_fairly(@moles, @player), is_judged_fairly(@moles, @decoder)
  claim is_judged_fairly(@moles, @shortest)
  claim @decoder.verdict != :hills_left, @shortest.verdict != :hills_left
  claim have_the_same_hills(@shortest.repair, @moles), is_shortest(@shortest.repair)
  claim @player.verdict == :hills_left or have_the_same_hills(@player.repair, @moles)

spec fn is_judged_fairly(moles: Tunnels, attempt: Attempt) -> Bool {
  attempt.repair.torus == moles.torus
    and attempt.ground.torus == moles.torus
    and (every edge, is_dug in attempt.ground.dug {
      is_dug == (moles.dug[edge] != attempt.repair.dug[edge])
    })
    and attempt.verdict == attempt.ground.verdict()
}

// Gives the decoder its turn, and judges all three repairs.
pub fn Outcome.new(moles: Tunnels, repair: Tunnels, shortest: Tunnels) -> Outcome {
  require repair.torus == moles.torus, shortest.torus == moles.torus
  proved require have_the_same_hills(shortest, moles), is_shortest(shortest)
  claim result.moles == moles and result.player.repair == repair
  claim result.shortest.repair == shortest
  claim result.decoder.repair == decode(moles.torus, moles.hills())
  claim (result.player.verdict != :hills_left)
    == every spot in 0..moles.torus.spot_count() { moles.has_hill(spot) == repair.has_hill(spot) }
  claim never panics
  claim terminates

  decoder = judge(moles, decode(moles.torus, moles.hills()))
  Outcome { moles, player: judge(moles, repair), decoder, shortest: judge(moles, shortest) }
}

// This is all that the decoder is told.
fn decode(torus: Torus, hills: [Spot]) -> Tunnels {
  require torus.can_have_hills(hills)
  claim never panics
  claim terminates

  var decoder = Decoder(torus)
  decoder.decode(hills)
}

fn judge(moles: Tunnels, repair: Tunnels) -> Attempt {
  require repair.torus == moles.torus
  claim is_judged_fairly(moles, result) and result.repair == repair
  claim every spot in 0..moles.torus.spot_count() {
    result.ground.has_hill(spot) == (moles.has_hill(spot) != repair.has_hill(spot))
  }

  var ground = copy moles
  ground.apply(repair)
  Attempt { repair, verdict: ground.verdict(), ground }
}

// The repairs that the player's can be shown beside.
pub table Comparison | title: Str {
  decoder            | "Decoder"
  shortest           | "Shortest"
}

pub fn Outcome.attempt(self, comparison: Comparison) -> read Attempt {
  match comparison {
    :decoder => @decoder
    :shortest => @shortest
  }
}

pub type Loss = avoidable | bad_luck

// What the shortest repair says about the player's.
pub table Lesson         | loss: Loss? {
  perfect                | none
  lost_with_fewest_flips | :bad_luck
  safe_but_longer        | none
  lucky                  | none
  avoidable              | :avoidable
  shortest_loses_too     | :bad_luck
  safe_toss_up           | none
  lost_toss_up           | :bad_luck
}

// How the repairs with the fewest flips fare. No others are looked for than the shortest and the
// decoder's.
type ShortWay = safe | loses | toss_up

fn Outcome.short_way(self) -> ShortWay {
  is_safe = @shortest.verdict == :safe
  is_tied = @decoder.repair.size() == @shortest.repair.size()
  if is_tied and (@decoder.verdict == :safe) != is_safe { return :toss_up }
  if is_safe { :safe } else { :loses }
}

table lesson_for(has_fewest_flips: Bool, is_safe: Bool, short_way: ShortWay) -> Lesson {
  true  | true  | _        => :perfect
  true  | false | _        => :lost_with_fewest_flips
  false | true  | :safe    => :safe_but_longer
  false | true  | :loses   => :lucky
  false | true  | :toss_up => :safe_toss_up
  false | false | :safe    => :avoidable
  false | false | :loses   => :shortest_loses_too
  false | false | :toss_up => :lost_toss_up
}

pub fn Outcome.lesson(self) -> Lesson {
  spec has_fewest = @player.repair.dug.count_of(true) == @shortest.repair.dug.count_of(true)
  claim (result is :perfect | :lost_with_fewest_flips) == has_fewest
  claim (result is :perfect | :safe_but_longer | :lucky | :safe_toss_up)
    == (@player.verdict == :safe)

  spec is_toss_up = @shows_a_shortest(is_safe: true) and @shows_a_shortest(is_safe: false)
  claim (result is :safe_toss_up | :lost_toss_up) == (not has_fewest and is_toss_up)
  claim has_fewest
    or is_toss_up
    or (result is :safe_but_longer | :avoidable) == (@shortest.verdict == :safe)

  // A player who cleared the hills is told that no repair is shorter exactly when that's so.
  claim if @player.verdict != :hills_left {
    (result is :perfect | :lost_with_fewest_flips) == is_shortest(@player.repair)
  }

  // What a lesson says of a shortest repair is true of each one that the review can show.
  claim if result is :safe_but_longer | :avoidable { not @shows_a_shortest(is_safe: false) }
  claim if result is :lucky | :shortest_loses_too { not @shows_a_shortest(is_safe: true) }

  claim (result.loss is not none) == (@player.verdict != :safe)
  claim @player.verdict == :hills_left or (result.loss == :avoidable) == @was_avoidable()

  proof if @player.verdict != :hills_left {
    shortest_repairs_are_as_long(@shortest.repair, @player.repair)
  }

  lesson_for(
    @player.repair.size() == @shortest.repair.size(),
    @player.verdict == :safe,
    @short_way(),
  )
}

// Whether any of the three repairs has the fewest flips and fares that way.
spec fn Outcome.shows_a_shortest(self, is_safe: Bool) -> Bool {
  any shown in [@player, @decoder, @shortest] {
    shown.repair.dug.count_of(true) == @shortest.repair.dug.count_of(true)
      and (shown.verdict == :safe) == is_safe
  }
}

// A loss was avoidable if a repair with fewer flips, the shortest, is safe, and none that's as
// short is seen to lose.
pub spec fn Outcome.was_avoidable(self) -> Bool {
  @player.verdict != :safe
    and @shortest.verdict == :safe
    and @shortest.repair.dug.count_of(true) < @player.repair.dug.count_of(true)
    and not @shows_a_shortest(is_safe: false)
}

pub fn Outcome.player_points(self) -> Int {
  claim result == points_by_the_rules(@player, @decoder)

  points(@player, @decoder)
}

pub fn Outcome.decoder_points(self) -> Int {
  claim result == points_by_the_rules(@decoder, @player)

  points(@decoder, @player)
}

// This has the README's numbers and its own count of the flips, so that it shares no slip.
pub spec fn points_by_the_rules(own: Attempt, rival: Attempt) -> Int {
  is_shorter = own.repair.dug.count_of(true) < rival.repair.dug.count_of(true)
  if own.verdict != :safe { 0 } else if is_shorter { 4 } else { 3 }
}

// The shortest repair is the likeliest to be right, so the bonus rewards the habit that wins.
fn points(own: Attempt, rival: Attempt) -> Int {
  claim (result > 0) == (own.verdict == :safe)

  if own.verdict != :safe { return 0 }
  points_for_safe + if own.repair.size() < rival.repair.size() { points_for_shorter } else { 0 }
}
