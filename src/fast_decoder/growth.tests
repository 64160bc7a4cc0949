import ../garden/torus { Spot, Torus }
import ../garden/tunnels { Percent, Tunnels }
import ../gardens { assorted_hills, spots_in, tunnels_in }
import ../plain_decoder/decoder { Decoder }
import ../practice/digging { Dig, dig }
import ../practice/field { Edges, Plane, beds, empty_plane }

fn forest_of(decoder: Decoder, torus: Torus) -> Tunnels {
  var forest = Tunnels.new(torus)
  for spot in 0..torus.spot_count() {
    for way in [Direction.east, Direction.south] {
      if decoder.has_forest_edge(spot, way) { forest.flip(torus.edge(spot, way)) }
    }
  }

  forest
}

fn is_within(part: Tunnels, whole: Tunnels) -> Bool {
  List.filled_by(part.dug.size, edge => not part.dug[edge] or whole.dug[edge]).all(is_so => is_so)
}

// A bed stops as soon as its clusters are all even, so it may leave out some of the last round.
fn expect_plain_forest(forest: Tunnels, hills: [Spot]) {
  var decoder = Decoder(forest.torus)
  decoder.start(hills)
  while decoder.is_growing() {
    expect is_within(forest_of(decoder, forest.torus), forest)
    decoder.grow()
  }

  expect is_within(forest, forest_of(decoder, forest.torus))
}

fn expect_plain_forests<room>(field: Field<room>, hills: Plane<room>) {
  var growth: BedGrowth<room> = Growth(field), forest = Forest<room> {}
  forest.begin(field, hills)
  for bed in 0..beds { growth.complete(edit forest, bed) }
  forest.finish(field)
  for garden in 0..field.garden_count() {
    edges = Edges { east: forest.east, south: forest.south }
    expect_plain_forest(tunnels_in(field, edges, garden), spots_in(field, hills, garden))
  }
}

fn random_hills<room>(field: Field<room>, moles: Percent, seed: u64) -> Plane<room> {
  var digs = [Dig.new<room>(moles)], hills = empty_plane<room>()
  dig(field, seed, 0, field.garden_count(), edit digs)
  field.find_hills(digs[0].tunnels, edit hills)
  hills
}

test "each garden gets the forest that Decoder grows" (side: BedSide, moles: Percent, seed: u64) {
  set_time_limit(120s)

  // Sparse gardens take the most rounds.
  field = Field.new<bed_width>(side)
  expect_plain_forests(field, random_hills(field, each(moles, moles / 8 + 1), seed))
}

// What the growth of one bed goes through.
type Work {
  joins: Int = 0,  // Edges that the first round has to search from.
  frontier_steps: Int = 0,
  visits: Int = 0,  // Spots that meet their neighbors.
  slots_compared: Int = 0,
  depth: Int = 0,  // The longest way to a root, at the end of any round.
}

// Takes the steps of `complete`, and counts them.
fn Growth.count_work(edit self, edit forest: Forest<room>, bed: Bed) -> Work {
  @start(forest, bed)
  var work = Work { joins: @list_joins() }
  @join_hills(work.joins)
  var growing = @extend_lone_hills()
  loop {
    if growing > 0 { work.visits += @ends[growing - 1] }
    @merge_frontiers(growing)
    work.depth = max(work.depth, @depth())
    if @odd_clusters == 0 { break }

    (next, last) = (copy @next, copy @last)
    work.slots_compared += @queue.count
    growing = @extend_smallest()
    for root in @roots[..growing] { work.frontier_steps += ring_size(next, last[root]) }
  }

  @write_edges(edit forest, bed)
  work
}

fn ring_size<n>(next: Places<n>, last: Place<n>) -> Int {
  var size = 1, spot = next[last]
  while spot != last { (size, spot) = (size + 1, next[spot]) }
  size
}

fn Growth.depth(self) -> Int {
  var deepest = 0
  for from in first_spot..spot_at(@rows, 0) {
    var spot = from, steps = 0
    while spot != free and @parent[spot] != spot { (spot, steps) = (@parent[spot], steps + 1) }
    deepest = max(deepest, steps)
  }

  deepest
}

test "a bed's growth does a few steps for each spot, whatever the side" {
  set_time_limit(120s)
  seed = u64(each(0..3))
  field = Field.new<bed_width>(each(3, 9, 32, bed_width))
  spots = field.side * field.width
  var growth: BedGrowth<bed_width> = Growth(field), forest = Forest<bed_width> {}
  forest.begin(field, assorted_hills(field, seed))
  var counted_growth = copy growth, counted_forest = copy forest
  for bed in 0..beds {
    work = counted_growth.count_work(edit counted_forest, bed)
    expect work.joins <= 2 * spots and work.visits <= 2 * spots

    // These limits are only what's seen on such gardens, with some room.
    expect work.frontier_steps <= 3 * spots and work.slots_compared <= 3 * spots and work.depth <= 8

    // So the steps that were counted are the ones that practice takes.
    growth.complete(edit forest, bed)
    expect growth == counted_growth and forest == counted_forest
  }
}
