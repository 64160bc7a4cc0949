// `repair` panics unless its answer is a shortest, so these look for hills that defeat the search.
import random
import ../garden/tunnels { Percent }
import ../gardens { TestSide, extreme_gardens, plain_garden }
import ../plain_decoder/decoder { Decoder }

fn expect_a_shortest_repair(garden: Tunnels) {
  var decoder = Decoder(garden.torus)
  found = repair(garden.torus, garden.hills())
  expect found.hills() == garden.hills()
  expect found.size() <= min(garden.size(), decoder.decode(garden.hills()).size())
}

test "every pattern of hills at 4×4 gets a shortest repair" {
  set_time_limit(120s)
  spots = List.filled_by(16, spot => Spot(spot))
  for pattern in 0..1 << 16 {
    hills = spots.filter(spot => ((pattern >> spot) & 1) == 1)
    if hills.size % 2 == 0 { expect repair(Torus { side: 4 }, hills).hills() == hills }
  }
}

test "the fullest gardens and the farthest hills get a shortest repair, at every playable side" {
  set_time_limit(120s)
  for side in 3..=32 {
    (everywhere, far_apart) = extreme_gardens(Torus { side })
    for garden in [everywhere, far_apart, plain_garden(side, 50, 1, 0)] {
      expect_a_shortest_repair(garden)
    }
  }
}

test "any garden gets a shortest repair" (side: TestSide, moles: Percent, seed: u64) {
  expect_a_shortest_repair(plain_garden(side, moles, seed, 0))
}

// Long tunnels leave hills far apart, and so need many rounds and moats inside moats.
test "hills that are scattered thinly get a shortest repair" (side: TestSide, seed: u64) {
  var spots = List.filled_by(side * side, spot => Spot(spot)), rng = random.new(seed)
  rng.shuffle(edit spots)
  hills = spots[..2 * rng.below(side)].sorted()
  expect repair(Torus { side }, hills).hills() == hills
}
