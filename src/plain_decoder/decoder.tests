import random
import ../garden/tunnels { Percent }
import ../gardens { plain_garden }

type SmallSide = Int where 3 <= it <= 12

// Decodes, and checks that the flips which the film is told of are the repair's, once each.
fn Decoder.repair(edit self, hills: [Spot]) -> Tunnels {
  @start(hills)
  while @is_growing() { @grow() }
  var flipped = Tunnels.new(@torus)
  repair = @peel(edge => {
    expect not flipped.dug[edge]
    flipped.flip(edge)
  })

  expect flipped == repair
  repair
}

test "two hills are joined across the seam if that's the short way" {
  var decoder = Decoder(Torus { side: 7 })
  repair = decoder.repair([0, 5])
  expect repair.size() == 2 and repair.leaves(6, :west) and repair.leaves(6, :east)
}

test "it clears the hills of any garden" (side: SmallSide, moles: Percent, seed: u64) {
  garden = plain_garden(side, moles, seed, 0)
  var decoder = Decoder(garden.torus)
  expect decoder.repair(garden.hills()).hills() == garden.hills()
}

test "it clears every pattern of hills on the two smallest gardens" {
  set_time_limit(120s)
  torus = Torus { side: each(3, 4) }
  var decoder = Decoder(torus)
  for pattern in 0..1 << torus.spot_count() {
    hills = List.filled_by(torus.spot_count(), i => Spot(i)).filter(i => (pattern >> i) & 1 == 1)
    if hills.size % 2 == 0 { expect decoder.repair(hills).hills() == hills }
  }
}

test "it never loses to fewer tunnels than half the side" (side: SmallSide, seed: u64) {
  torus = Torus { side }
  var decoder = Decoder(torus), rng = random.new(seed)
  for _ in 0..20 {
    // Tunnels that lie close to one line around the world are the likeliest to mislead it.
    var garden = Tunnels.new(torus)
    for _ in 0..(side - 1) / 2 {
      spot = torus.spot_at(rng.below(side), rng.below(2))
      garden.flip(torus.edge(spot, if rng.below(5) == 0 { :south } else { :east }))
    }

    garden.apply(decoder.repair(garden.hills()))
    expect garden.verdict() == :safe
  }
}

test "it loses to a tunnel that goes more than half way around" {
  var garden = Tunnels.new(Torus { side: 5 }), decoder = Decoder(Torus { side: 5 })
  for spot in 0..3 { garden.flip(garden.torus.edge(spot, :east)) }
  garden.apply(decoder.repair(garden.hills()))
  expect garden.verdict() == :loop_east_west
}

test "the last garden makes no difference to the next" (
  side: SmallSide,
  moles: Percent,
  seed: u64,
) {
  var used = Decoder(Torus { side }), fresh = Decoder(Torus { side })
  _ = used.repair(plain_garden(side, 30, seed ^ 1, 0).hills())
  hills = plain_garden(side, moles, seed, 0).hills()
  expect used.repair(hills) == fresh.repair(hills)
}

// The plain version of the growth. It keeps how many halves of each edge are covered, and works the
// clusters out from scratch in every round. Spots are numbered as on a Torus.
type PlainGrowth { side: Int, hills: List<Spot>, edges: List<PlainEdge> }
type PlainEdge { a: Int, b: Int, halves: Int = 0 }

fn PlainGrowth.new(side: Int, hills: [Spot]) -> PlainGrowth {
  var edges = List<PlainEdge>()
  for y in 0..side {
    for x in 0..side {
      edges.push(PlainEdge { a: y * side + x, b: y * side + (x + 1) % side })
      edges.push(PlainEdge { a: y * side + x, b: (y + 1) % side * side + x })
    }
  }

  PlainGrowth { side, hills, edges }
}

// Names each spot's cluster by the lowest spot in it.
fn PlainGrowth.clusters(self) -> List<Int> {
  var names = List.filled_by(@side * @side, spot => spot)
  while @edges.first_where(edge => edge.halves >= 2 and names[edge.a] != names[edge.b])
      is some(edge) {
    lowest = min(names[edge.a], names[edge.b])
    names[edge.a] = lowest
    names[edge.b] = lowest
  }

  names
}

// Returns false if no cluster was odd.
fn PlainGrowth.grow(edit self) -> Bool {
  names = @clusters()
  odd = @hills
    .map(hill => names[hill])
    .filter(name => @hills.count(hill => names[hill] == name) % 2 == 1)
  smallest = odd.map(name => names.count(each => each == name)).min() else return false
  growing = odd.filter(name => names.count(each => each == name) == smallest)
  for edit edge in @edges {
    edge.halves += Int(growing.has(names[edge.a])) + Int(growing.has(names[edge.b]))
  }

  true
}

fn Decoder.cluster_names(edit self) -> List<Int> {
  roots = List.filled_by(@torus.spot_count(), spot => @clusters.find_root(u32(spot)))
  roots.map(root => roots.find(root) else panic("a root is in its own list"))
}

test "each round gives the plain version's clusters" (side: SmallSide, moles: Percent, seed: u64) {
  set_time_limit(120s)

  // Sparse gardens take the most rounds.
  hills = plain_garden(side, moles / 4 + 2, seed, 0).hills()
  var decoder = Decoder(Torus { side }), plain = PlainGrowth(side, hills)
  decoder.start(hills)
  while plain.grow() {
    expect decoder.is_growing()
    decoder.grow()
    expect decoder.cluster_names() == plain.clusters()
  }

  expect not decoder.is_growing()
  _ = decoder.peel(edge => { expect plain.edges[edge].halves >= 2 })
}

// Returns how many frontier spots and queue entries the growth goes through.
fn growth_work(torus: Torus, hills: [Spot]) -> (Int, Int) {
  var decoder = Decoder(torus), visits = 0
  decoder.start(hills)
  while decoder.is_growing() {
    decoder.grow()
    visits += decoder.growing_spots.size
  }

  (visits, decoder.queue.entries.size)
}

test "growth takes two visits and two queue entries for each spot, at most" {
  torus = Torus { side: 60 }
  far_apart: List<Spot> = [0, torus.spot_at(30, 30)]
  everywhere = List.filled_by(torus.spot_count(), i => Spot(i))
  hills = each(
    far_apart,
    everywhere,
    plain_garden(60, 10, 1, 0).hills(),
    plain_garden(60, 50, 1, 0).hills(),
  )
  (visits, entries) = growth_work(torus, hills)
  expect visits <= 2 * torus.spot_count() and entries <= 2 * torus.spot_count()
}
