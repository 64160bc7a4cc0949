// Makes plain gardens, and takes them out of a field, so that tests can compare the two.
import random
import ./field { Edges, Field, Plane }
import ./torus { Spot, Torus, east_edge, south_edge }
import ./tunnels { Percent, Tunnels }

pub fn plain_garden(side: Int, moles: Percent, seed: u64, number: Int) -> Tunnels {
  var tunnels = Tunnels.new(Torus { side }), rng = random.stream(seed, number)
  tunnels.dig_at_random(edit rng, moles)
  tunnels
}

pub fn spots_in<room>(field: Field<room>, plane: Plane<room>, garden: Int) -> List<Spot> {
  (bed, first) = field.locate(garden)
  var spots = List<Spot>()
  for row in 0..field.side {
    for column in 0..field.side {
      if (plane[row][bed] >> (first + column)) & 1 == 1 { spots.push(row * field.side + column) }
    }
  }

  spots
}

pub fn tunnels_in<room>(field: Field<room>, edges: Edges<room>, garden: Int) -> Tunnels {
  var tunnels = Tunnels.new(Torus { side: field.side })
  for spot in spots_in(field, edges.east, garden) { tunnels.flip(east_edge(spot)) }
  for spot in spots_in(field, edges.south, garden) { tunnels.flip(south_edge(spot)) }
  tunnels
}

pub fn as_edges<room>(field: Field<room>, gardens: [Tunnels]) -> Edges<room> {
  var edges = Edges<room> {}
  for garden, tunnels in gardens {
    (bed, first) = field.locate(garden)
    for spot in 0..tunnels.torus.spot_count() {
      row = tunnels.torus.row(spot)
      bit = u64(1) << (first + tunnels.torus.column(spot))
      if tunnels.leaves(spot, :east) { edges.east[row][bed] |= bit }
      if tunnels.leaves(spot, :south) { edges.south[row][bed] |= bit }
    }
  }

  edges
}
