import ./decoder { Decoder }
import ./digging { Dig, dig }
import ./field { BedSide, Edges, Plane, beds, empty_plane }
import ./gardens { spots_in, tunnels_in }
import ./torus { Spot, Torus }
import ./tunnels { Percent, Tunnels }

fn plain_forest(torus: Torus, hills: [Spot]) -> Tunnels {
  var decoder = Decoder(torus), forest = Tunnels.new(torus)
  decoder.start(hills)
  while decoder.is_growing() { decoder.grow() }
  for spot in 0..torus.spot_count() {
    for way in [Direction.east, Direction.south] {
      if decoder.has_forest_edge(spot, way) { forest.flip(torus.edge(spot, way)) }
    }
  }

  forest
}

fn expect_plain_forests(field: Field, hills: Plane) {
  var growth = Growth.boxed(field), forest = Forest {}
  forest.begin(field, hills)
  for bed in 0..beds { growth.complete(edit forest, bed) }
  forest.finish(field)
  for garden in 0..field.garden_count() {
    expect tunnels_in(field, Edges { east: forest.east, south: forest.south }, garden)
      == plain_forest(Torus { side: field.side }, spots_in(field, hills, garden))
  }
}

fn random_hills(field: Field, moles: Percent, seed: u64) -> Plane {
  var digs = [Dig(moles)], hills = empty_plane
  dig(field, seed, 0, edit digs)
  field.find_hills(digs[0].tunnels, edit hills)
  hills
}

test "each garden gets the forest that Decoder grows" (side: BedSide, moles: Percent, seed: u64) {
  set_time_limit(120s)

  // Sparse gardens take the most rounds.
  field = Field(side)
  expect_plain_forests(field, random_hills(field, each(moles, moles / 8 + 1), seed))
}
