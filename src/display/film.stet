// A recording of the decoder at work, for the player to watch.
import ../garden/torus { Edge, Spot, Torus }
import ../garden/tunnels { Tunnels }
import ../plain_decoder/decoder { Decoder }
import ../plain_decoder/frontiers { Reach }

// What a spot is part of, after a round of growth.
pub data Patch { reach: Reach, is_odd: Bool }

// A `growing` shot has a Patch for each spot, and a `peeling` one has the repair so far.
pub type Shot = growing(List<Patch>) | peeling(Tunnels)

// A long repair is shown several edges at a time, so that it takes no longer to watch.
const max_peeling_shots = 10

pub fn record(torus: Torus, hills: [Spot]) -> List<Shot> {
  var decoder = Decoder(torus)
  decoder.start(hills)
  var shots: List<Shot> = [growing_shot(edit decoder, torus)]
  while decoder.is_growing() {
    decoder.grow()
    shots.push(growing_shot(edit decoder, torus))
  }

  var flips = List<Edge>(), repair = Tunnels.new(torus)
  _ = decoder.peel(edge => flips.push(edge))
  for edges in flips.chunks(flips.size / max_peeling_shots + 1) {
    for edge in edges { repair.flip(edge) }
    shots.push(:peeling(repair))
  }

  shots
}

fn growing_shot(edit decoder: Decoder, torus: Torus) -> Shot {
  proved require decoder.is_between_rounds()
  claim decoder.is_between_rounds() and decoder.torus == old decoder.torus

  :growing(List.filled_by(torus.spot_count(), spot => {
    Patch { reach: decoder.reach(spot), is_odd: decoder.is_in_odd_cluster(spot) }
  }))
}
