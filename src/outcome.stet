// How a garden ended: the two repairs, the verdict on each, and the points.
import ./decoder { Decoder }
import ./torus { Spot, Torus }
import ./tunnels { Tunnels, Verdict }

pub const points_for_safe = 3
pub const points_for_shorter = 1

// `ground` is what's dug once the repair has been made.
pub type Attempt {
  pub readonly repair: Tunnels,
  pub readonly ground: Tunnels,
  pub readonly verdict: Verdict,
}

pub type Outcome {
  pub readonly moles: Tunnels,
  pub readonly player: Attempt,
  pub readonly decoder: Attempt,
}
  // Both sides repair the same tunnels, and have the same judge.
  claim is_judged_fairly(@moles, @player), is_judged_fairly(@moles, @decoder)
  claim @decoder.verdict != :hills_left

spec fn is_judged_fairly(moles: Tunnels, attempt: Attempt) -> Bool {
  attempt.repair.torus == moles.torus
    and attempt.ground.torus == moles.torus
    and (every edge, is_dug in attempt.ground.dug {
      is_dug == (moles.dug[edge] != attempt.repair.dug[edge])
    })
    and attempt.verdict == attempt.ground.verdict()
}

// Gives the decoder its turn, and judges both repairs.
pub fn Outcome.new(moles: Tunnels, repair: Tunnels) -> Outcome {
  require repair.torus == moles.torus
  claim result.moles == moles and result.player.repair == repair
  claim result.decoder.repair == decode(moles.torus, moles.hills())
  claim (result.player.verdict != :hills_left)
    == every spot in 0..moles.torus.spot_count() { moles.has_hill(spot) == repair.has_hill(spot) }
  claim never panics
  claim terminates

  decoder = judge(moles, decode(moles.torus, moles.hills()))
  Outcome { moles, player: judge(moles, repair), decoder }
}

// This is all that the decoder is told.
fn decode(torus: Torus, hills: [Spot]) -> Tunnels {
  require torus.can_have_hills(hills)
  claim never panics
  claim terminates

  var decoder = Decoder(torus)
  decoder.decode(hills)
}

fn judge(moles: Tunnels, repair: Tunnels) -> Attempt {
  require repair.torus == moles.torus
  claim is_judged_fairly(moles, result) and result.repair == repair
  claim every spot in 0..moles.torus.spot_count() {
    result.ground.has_hill(spot) == (moles.has_hill(spot) != repair.has_hill(spot))
  }

  var ground = copy moles
  ground.apply(repair)
  Attempt { repair, verdict: ground.verdict(), ground }
}

pub fn Outcome.player_points(self) -> Int {
  claim result == points_by_the_rules(@player, @decoder)

  points(@player, @decoder)
}

pub fn Outcome.decoder_points(self) -> Int {
  claim result == points_by_the_rules(@decoder, @player)

  points(@decoder, @player)
}

// This has the README's numbers and its own count of the flips, so that it shares no slip.
pub spec fn points_by_the_rules(own: Attempt, rival: Attempt) -> Int {
  is_shorter = own.repair.dug.count_of(true) < rival.repair.dug.count_of(true)
  if own.verdict != :safe { 0 } else if is_shorter { 4 } else { 3 }
}

// The shortest repair is the likeliest to be right, so the bonus rewards the habit that wins.
fn points(own: Attempt, rival: Attempt) -> Int {
  claim (result > 0) == (own.verdict == :safe)

  if own.verdict != :safe { return 0 }
  points_for_safe + if own.repair.size() < rival.repair.size() { points_for_shorter } else { 0 }
}
