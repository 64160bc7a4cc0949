// The union-find decoder of Delfosse and Nickerson (2017), which is told only where the hills are.
//
// Each hill starts as a cluster. In each round, the smallest clusters that hold an odd number of
// hills grow by half an edge, and clusters that touch are merged. The edges that merged them form a
// forest. Once every cluster is even, the forest is peeled from its leaves, which pairs the hills.
//
// The time is nearly linear in the garden's area. A round visits only the frontiers of the clusters
// that grow, a spot leaves its frontier after two visits, and frontiers are joined in constant
// time.
import ./clusters { Clusters }
import ./frontiers { Frontiers, Reach, whole_edge }
import ./size_queue { SizeQueue }
import ./torus { Direction, Edge, Spot, Torus }
import ./trees { Trees }
import ./tunnels { Tunnels }

// One Decoder can be used for many gardens of the same size, and keeps its memory between them.
pub type Decoder {
  pub readonly torus: Torus,
  clusters: Clusters,
  frontiers: Frontiers,
  trees: Trees,
  queue: SizeQueue,

  // The clusters and the spots that grow in the current round.
  growing_roots: List<u32> = [],
  growing_spots: List<u32> = [],
}

pub fn Decoder.new(torus: Torus) -> Decoder {
  count = torus.spot_count()
  Decoder {
    torus,
    clusters: Clusters(count),
    frontiers: Frontiers(count),
    trees: Trees(torus),
    queue: SizeQueue(count),
  }
}

// Returns a repair that clears the hills.
pub fn Decoder.decode(edit self, hills: [Spot]) -> Tunnels {
  @start(hills)
  while @is_growing() { @grow() }
  @peel(_ => {})
}

// Forgets the last garden, and makes each of these hills a cluster.
pub fn Decoder.start(edit self, hills: [Spot]) {
  require @torus.can_have_hills(hills)

  @clusters.clear()
  @frontiers.clear()
  @trees.clear()
  @queue.clear()
  for hill in hills {
    @trees.add_hill(u32(hill))
    @clusters.make_odd(u32(hill))
    @queue.add(u32(hill), 1)
  }
}

pub fn Decoder.is_growing(self) -> Bool { @clusters.odd_count > 0 }

pub fn Decoder.reach(self, spot: Spot) -> Reach { @frontiers.reach(u32(spot)) }

pub fn Decoder.has_forest_edge(self, spot: Spot, way: Direction) -> Bool {
  @trees.has_edge(u32(spot), way)
}

pub fn Decoder.is_in_odd_cluster(edit self, spot: Spot) -> Bool {
  root = @clusters.find_root(u32(spot))
  @clusters.is_odd(root)
}

// Runs one round. All of the growth comes before any merging, so the clusters that result don't
// depend on the order of the queue.
pub fn Decoder.grow(edit self) {
  require @is_growing()

  @queue.take_smallest(edit @growing_roots)
  @growing_spots.clear()
  for root in @growing_roots { @frontiers.extend(root, edit @growing_spots) }
  for i in 0..@growing_spots.size { @merge_neighbors(@growing_spots[i]) }

  // Every merge involves a cluster that grew, so this finds each one that has changed.
  for i in 0..@growing_roots.size {
    root = @clusters.find_root(@growing_roots[i])
    if @clusters.is_odd(root) and @queue.sizes[root] == 0 { @queue.add(root, @clusters.size(root)) }
  }
}

// Merges a spot's cluster with each one that it's now joined to by a whole edge.
inline fn Decoder.merge_neighbors(edit self, spot: u32) {
  reach = @frontiers.reach(spot)
  var root = @clusters.find_root(spot)
  for way in Direction.all {
    neighbor = @trees.neighbors.of(spot, way)
    if reach + @frontiers.reach(neighbor) < whole_edge { continue }
    other = @clusters.find_root(neighbor)
    if other != root { root = @merge(spot, way, root, other) }
  }
}

// Merges a spot's cluster, a, with b, which is in that direction. Returns the root of both.
inline fn Decoder.merge(edit self, spot: u32, way: Direction, a: u32, b: u32) -> u32 {
  (root, child) = @clusters.merge(a, b)
  @frontiers.join(root, child)
  @trees.join(spot, way, root, child)
  @queue.remove(a)
  @queue.remove(b)
  root
}

// Returns the repair, and calls `on_flip` with each of its edges in turn.
pub inline fn Decoder.peel(edit self, on_flip: fn(Edge)) -> Tunnels {
  require not @is_growing()

  @trees.peel(on_flip)
}
