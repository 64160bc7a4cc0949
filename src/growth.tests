import ./decoder { Decoder }
import ./digging { Dig, dig }
import ./field { Edges, Plane, beds, empty_plane }
import ./gardens { spots_in, tunnels_in }
import ./torus { Spot, Torus }
import ./tunnels { Percent, Tunnels }

fn forest_of(decoder: Decoder, torus: Torus) -> Tunnels {
  var forest = Tunnels.new(torus)
  for spot in 0..torus.spot_count() {
    for way in [Direction.east, Direction.south] {
      if decoder.has_forest_edge(spot, way) { forest.flip(torus.edge(spot, way)) }
    }
  }

  forest
}

fn is_within(part: Tunnels, whole: Tunnels) -> Bool {
  List.filled_by(part.dug.size, edge => not part.dug[edge] or whole.dug[edge]).all(is_so => is_so)
}

// A bed stops as soon as its clusters are all even, so it may leave out some of the last round.
fn expect_plain_forest(forest: Tunnels, hills: [Spot]) {
  var decoder = Decoder(forest.torus)
  decoder.start(hills)
  while decoder.is_growing() {
    expect is_within(forest_of(decoder, forest.torus), forest)
    decoder.grow()
  }

  expect is_within(forest, forest_of(decoder, forest.torus))
}

fn expect_plain_forests<room>(field: Field<room>, hills: Plane<room>) {
  var growth: BedGrowth<room> = Growth(field), forest = Forest<room> {}
  forest.begin(field, hills)
  for bed in 0..beds { growth.complete(edit forest, bed) }
  forest.finish(field)
  for garden in 0..field.garden_count() {
    edges = Edges { east: forest.east, south: forest.south }
    expect_plain_forest(tunnels_in(field, edges, garden), spots_in(field, hills, garden))
  }
}

fn random_hills<room>(field: Field<room>, moles: Percent, seed: u64) -> Plane<room> {
  var digs = [Dig.new<room>(moles)], hills = empty_plane<room>()
  dig(field, seed, 0, field.garden_count(), edit digs)
  field.find_hills(digs[0].tunnels, edit hills)
  hills
}

test "each garden gets the forest that Decoder grows" (side: BedSide, moles: Percent, seed: u64) {
  set_time_limit(120s)

  // Sparse gardens take the most rounds.
  field = Field.new<bed_width>(side)
  expect_plain_forests(field, random_hills(field, each(moles, moles / 8 + 1), seed))
}
