import random
import ./tunnels { Percent, Tunnels }

type SmallSide = Int where 3 <= it <= 12

fn random_garden(side: Int, moles: Percent, seed: u64) -> Tunnels {
  var tunnels = Tunnels.new(Torus { side }), rng = random.new(seed)
  tunnels.dig_at_random(edit rng, moles)
  tunnels
}

fn Decoder.repair(edit self, hills: [Spot]) -> Tunnels {
  var repair = Tunnels.new(@torus)
  @decode(hills, edge => {
    expect not repair.dug[edge]
    repair.flip(edge)
  })

  repair
}

test "two hills are joined across the seam if that's the short way" {
  var decoder = Decoder(Torus { side: 7 })
  repair = decoder.repair([0, 5])
  expect repair.size() == 2 and repair.leaves(6, :west) and repair.leaves(6, :east)
}

test "it clears the hills of any garden" (side: SmallSide, moles: Percent, seed: u64) {
  garden = random_garden(side, moles, seed)
  var decoder = Decoder(garden.torus)
  expect decoder.repair(garden.hills()).hills() == garden.hills()
}

test "it clears every pattern of hills on the two smallest gardens" {
  set_time_limit(120s)
  torus = Torus { side: each(3, 4) }
  var decoder = Decoder(torus)
  for pattern in 0..1 << torus.spot_count() {
    hills = List.filled_by(torus.spot_count(), i => Spot(i)).filter(i => (pattern >> i) & 1 == 1)
    if hills.size % 2 == 0 { expect decoder.repair(hills).hills() == hills }
  }
}

test "it never loses to fewer tunnels than half the side" (side: SmallSide, seed: u64) {
  torus = Torus { side }
  var decoder = Decoder(torus), rng = random.new(seed)
  for _ in 0..20 {
    // Tunnels that lie close to one line around the world are the likeliest to mislead it.
    var garden = Tunnels.new(torus)
    for _ in 0..(side - 1) / 2 {
      spot = torus.spot_at(rng.below(side), rng.below(2))
      garden.flip(torus.edge(spot, if rng.below(5) == 0 { :south } else { :east }))
    }

    garden.apply(decoder.repair(garden.hills()))
    expect garden.verdict() == :safe
  }
}

test "it loses to a tunnel that goes more than half way around" {
  var garden = Tunnels.new(Torus { side: 5 }), decoder = Decoder(Torus { side: 5 })
  for spot in 0..3 { garden.flip(garden.torus.edge(spot, :east)) }
  garden.apply(decoder.repair(garden.hills()))
  expect garden.verdict() == :loop_east_west
}

test "the last garden makes no difference to the next" (
  side: SmallSide,
  moles: Percent,
  seed: u64,
) {
  var used = Decoder(Torus { side }), fresh = Decoder(Torus { side })
  _ = used.repair(random_garden(side, 30, seed ^ 1).hills())
  hills = random_garden(side, moles, seed).hills()
  expect used.repair(hills) == fresh.repair(hills)
}
