import random
import ../garden/tunnels { Percent }
import ../gardens { TestSide, extreme_gardens, plain_garden }

fn distance(side: Int, a: Spot, b: Spot) -> Int {
  (across, down) = ((a % side - b % side).abs(), (a / side - b / side).abs())
  min(across, side - across) + min(down, side - down)
}

// The least total distance of any way to pair the hills, which is worked out for every set of them.
fn least_distance(side: Int, hills: [Spot]) -> Int {
  var least = List.filled(1 << hills.size, 4 * side * side)
  least[0] = 0
  for set in 1..least.size {
    first = Int(u64(set).trailing_zeros())
    for other in first + 1..hills.size {
      if ((set >> other) & 1) == 0 { continue }
      rest = least[set ^ (1 << first) ^ (1 << other)]
      least[set] = min(least[set], rest + distance(side, hills[first], hills[other]))
    }
  }

  least[least.size - 1]
}

test "two hills are joined over the seam if that's shorter" {
  torus = Torus { side: 5 }
  var expected = Tunnels.new(torus)
  expected.flip(torus.edge(0, :west))
  proposal = propose(torus, [0, 4])
  expect proposal.repair == expected and proposal.moats == [[0], [4]]
}

test "the nearest two hills aren't joined if that leaves the others far apart" {
  expect propose(Torus { side: 12 }, [0, 2, 3, 5]).repair.size() == 4
}

// This takes no pairing for granted.
test "at side 3, no set of edges with the same hills is smaller" {
  set_time_limit(120s)
  torus = Torus { side: 3 }
  var fewest = Map<List<Spot>, Int>(), tunnels = Tunnels.new(torus)
  for step in 1..=1 << torus.edge_count() {
    edit least = fewest.get_or_insert(tunnels.hills(), torus.edge_count())
    least = min(least, tunnels.size())
    tunnels.flip(Int(u64(step).trailing_zeros()) % torus.edge_count())  // A Gray code.
  }

  expect fewest.size == 256
  for hills, least in fewest {
    repair = propose(torus, hills).repair
    expect repair.hills() == hills and repair.size() == least
  }
}

test "no way to pair a dozen hills is shorter" (side: TestSide, seed: u64) {
  var spots = List.filled_by(side * side, spot => Spot(spot)), rng = random.new(seed)
  rng.shuffle(edit spots)
  hills = spots.first_items(min(2 * rng.below(7), spots.size / 2 * 2)).sorted()
  repair = propose(Torus { side }, hills).repair
  expect repair.hills() == hills and repair.size() == least_distance(side, hills)
}

test "any garden is cleared, in no more flips than the moles made" (
  side: TestSide,
  moles: Percent,
  seed: u64,
) {
  (everywhere, far_apart) = extreme_gardens(Torus { side })
  for garden in [plain_garden(side, moles, seed, 0), everywhere, far_apart] {
    repair = propose(garden.torus, garden.hills()).repair
    expect repair.hills() == garden.hills() and repair.size() <= garden.size()
  }
}
