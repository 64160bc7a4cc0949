// Makes plain gardens, and takes them out of a field, so that tests can compare the two.
import random
import ./game/outcome { Outcome }
import ./garden/torus { Spot, Torus, east_edge, south_edge }
import ./garden/tunnels { Percent, Tunnels }
import ./practice/field { Edges, Field, Plane, beds, empty_plane }
import ./shortest/shortest

// Every side at which the shortest repair is looked for.
pub type TestSide = Int where 3 <= it <= 32

pub fn plain_garden(side: Int, moles: Percent, seed: u64, number: Int) -> Tunnels {
  var tunnels = Tunnels.new(Torus { side }), rng = random.stream(seed, number)
  tunnels.dig_at_random(edit rng, moles)
  tunnels
}

// Returns the edges that go east from these spots, in a garden of side 5.
pub fn eastward(spots: [Int]) -> Tunnels {
  var tunnels = Tunnels.new(Torus { side: 5 })
  for spot in spots { tunnels.flip(tunnels.torus.edge(spot, :east)) }
  tunnels
}

// Hands in a repair, as a game does.
pub fn outcome_of(moles: Tunnels, repair: Tunnels) -> Outcome {
  Outcome(moles, repair, shortest.repair(moles.torus, moles.hills()))
}

pub fn spots_in<room>(field: Field<room>, plane: Plane<room>, garden: Int) -> List<Spot> {
  (bed, first) = field.locate(garden)
  var spots = List<Spot>()
  for row in 0..field.side {
    for column in 0..field.side {
      if (plane[row][bed] >> (first + column)) & 1 == 1 { spots.push(row * field.side + column) }
    }
  }

  spots
}

pub fn tunnels_in<room>(field: Field<room>, edges: Edges<room>, garden: Int) -> Tunnels {
  var tunnels = Tunnels.new(Torus { side: field.side })
  for spot in spots_in(field, edges.east, garden) { tunnels.flip(east_edge(spot)) }
  for spot in spots_in(field, edges.south, garden) { tunnels.flip(south_edge(spot)) }
  tunnels
}

pub fn as_edges<room>(field: Field<room>, gardens: [Tunnels]) -> Edges<room> {
  var edges = Edges<room> {}
  for garden, tunnels in gardens {
    (bed, first) = field.locate(garden)
    for spot in 0..tunnels.torus.spot_count() {
      row = tunnels.torus.row(spot)
      bit = u64(1) << (first + tunnels.torus.column(spot))
      if tunnels.leaves(spot, :east) { edges.east[row][bed] |= bit }
      if tunnels.leaves(spot, :south) { edges.south[row][bed] |= bit }
    }
  }

  edges
}

// The gardens that have the most hills, and the two hills that are farthest apart.
pub fn extreme_gardens(torus: Torus) -> (Tunnels, Tunnels) {
  var everywhere = Tunnels.new(torus), far_apart = Tunnels.new(torus)
  for spot in 0..torus.spot_count() by 2 { everywhere.flip(torus.edge(spot, :east)) }
  for i in 0..torus.side / 2 {
    far_apart.flip(torus.edge(torus.spot_at(i, i), :east))
    far_apart.flip(torus.edge(torus.spot_at(i + 1, i), :south))
  }

  (everywhere, far_apart)
}

// Returns the hills of a field that has those two gardens, and then ones from sparse to dense.
pub fn assorted_hills<room>(field: Field<room>, seed: u64) -> Plane<room> {
  (everywhere, far_apart) = extreme_gardens(Torus { side: field.side })
  var gardens: List<Tunnels> = [everywhere, far_apart], hills = empty_plane<room>()
  for number in 2..field.garden_count() {
    moles: Percent = [1, 4, 8, 12, 20, 50, 10, 10][(number - 2) % beds]
    gardens.push(plain_garden(field.side, moles, seed, number))
  }

  field.find_hills(as_edges(field, gardens), edit hills)
  hills
}
