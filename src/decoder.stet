// The union-find decoder of Delfosse and Nickerson (2017), which is told only where the hills are.
//
// Each hill starts as a cluster. In each round, the smallest clusters that hold an odd number of
// hills grow by half an edge, and clusters that touch are merged. The edges that merged them form a
// forest. Once every cluster is even, the forest is peeled from its leaves, which pairs the hills.
//
// The time is nearly linear in the garden's area. A round visits only the frontiers of the clusters
// that grow, a spot leaves its frontier after two visits, and frontiers are joined in constant
// time.
import ./clusters { Clusters }
import ./frontiers { Frontiers, Reach, whole_edge }
import ./size_queue { SizeQueue }
import ./torus { Direction, Edge, Spot, Torus }

type Node {
  forest_edges: u8 = 0,  // A bit for each Direction.
  has_hill: Bool = false,
}

// One Decoder can be used for many gardens of the same size, and keeps its memory between them.
pub type Decoder {
  torus: Torus,
  neighbors: List<[u32; 4]>,  // By Direction, so that a step needs no division.
  nodes: List<Node>,
  clusters: Clusters,
  frontiers: Frontiers,
  queue: SizeQueue,

  // The clusters and the spots that grow in the current round.
  growing_roots: List<u32> = [],
  growing_spots: List<u32> = [],
}

pub fn Decoder.new(torus: Torus) -> Decoder {
  count = torus.spot_count()
  Decoder {
    torus,
    neighbors: List.filled_by(count, spot => neighbors_of(torus, spot)),
    nodes: List.filled(count, Node {}),
    clusters: Clusters(count),
    frontiers: Frontiers(count),
    queue: SizeQueue(count),
  }
}

fn neighbors_of(torus: Torus, spot: Spot) -> [u32; 4] {
  var neighbors = [u32(0); 4]
  for way in Direction.all { neighbors[Int(way)] = u32(torus.step(spot, way)) }
  neighbors
}

// Calls `flip` once for each edge of a repair that clears the hills.
pub inline fn Decoder.decode(edit self, hills: [Spot], flip: fn(Edge)) {
  @start(hills)
  while @is_growing() { @grow() }
  @peel(flip)
}

// Forgets the last garden, and makes each of these hills a cluster.
pub fn Decoder.start(edit self, hills: [Spot]) {
  require hills.size % 2 == 0  // Every tunnel has two ends.

  @nodes.fill(Node {})
  @clusters.clear()
  @frontiers.clear()
  @queue.clear()
  for hill in hills {
    if @nodes[hill].has_hill { panic("a hill is listed twice") }
    @nodes[hill].has_hill = true
    @clusters.make_odd(u32(hill))
    @queue.add(u32(hill), 1)
  }
}

pub fn Decoder.is_growing(self) -> Bool { @clusters.odd_count > 0 }

pub fn Decoder.reach(self, spot: Spot) -> Reach { @frontiers.reach(u32(spot)) }

pub fn Decoder.has_forest_edge(self, spot: Spot, way: Direction) -> Bool {
  @nodes[spot].forest_edges & bit(way) != 0
}

pub fn Decoder.is_in_odd_cluster(edit self, spot: Spot) -> Bool {
  root = @clusters.find_root(u32(spot))
  @clusters.is_odd(root)
}

// Runs one round. All of the growth comes before any merging, so the clusters that result don't
// depend on the order of the queue.
pub fn Decoder.grow(edit self) {
  require @is_growing()

  @queue.take_smallest(edit @growing_roots)
  @growing_spots.clear()
  for root in @growing_roots { @frontiers.extend(root, edit @growing_spots) }
  for i in 0..@growing_spots.size { @merge_neighbors(@growing_spots[i]) }

  // Every merge involves a cluster that grew, so this finds each one that has changed.
  for i in 0..@growing_roots.size {
    root = @clusters.find_root(@growing_roots[i])
    if @clusters.is_odd(root) and @queue.sizes[root] == 0 { @queue.add(root, @clusters.size(root)) }
  }
}

// Merges a spot's cluster with each one that it's now joined to by a whole edge.
inline fn Decoder.merge_neighbors(edit self, spot: u32) {
  reach = @frontiers.reach(spot)
  var root = @clusters.find_root(spot)
  for way in Direction.all {
    neighbor = @neighbors[spot][Int(way)]
    if reach + @frontiers.reach(neighbor) < whole_edge { continue }
    other = @clusters.find_root(neighbor)
    if other == root { continue }

    @nodes[spot].forest_edges |= bit(way)
    @nodes[neighbor].forest_edges |= bit(way.opposite)
    root = @merge(root, other)
  }
}

fn bit(way: Direction) -> u8 { u8(1) << Int(way) }

// Returns the root of both.
inline fn Decoder.merge(edit self, a: u32, b: u32) -> u32 {
  (root, child) = @clusters.merge(a, b)
  @frontiers.join(root, child)
  @queue.remove(a)
  @queue.remove(b)
  root
}

// Takes the forest apart a leaf at a time. If a leaf has a hill, flipping its edge moves the hill
// inward. Each tree has an even number of hills, so none is left on its last spot.
pub inline fn Decoder.peel(edit self, flip: fn(Edge)) {
  require not @is_growing()

  for first in 0..@nodes.size {
    var leaf = u32(first)
    while @nodes[leaf].forest_edges.is_power_of_two() {
      way = Direction.all[replace(edit @nodes[leaf].forest_edges, 0).trailing_zeros()]
      inner = @neighbors[leaf][Int(way)]
      @nodes[inner].forest_edges ^= bit(way.opposite)
      if replace(edit @nodes[leaf].has_hill, false) {
        @nodes[inner].has_hill = not @nodes[inner].has_hill
        flip(@torus.edge(leaf, way))
      }

      leaf = inner
    }
  }
}
