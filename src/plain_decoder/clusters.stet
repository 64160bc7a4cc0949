// The union-find: which cluster each spot is in, how large it is, and whether it's odd.
import ../garden/torus { SpotCount, max_spots }
import ./labels { merged, merging_adds_counts }

// `size` and `is_odd` describe a whole cluster, at its root.
type Node { parent: u32, size: u32 = 1, is_odd: Bool = false }

pub type Clusters {
  nodes: List<Node>,
  pub readonly odd_count: Size = 0,
  pub readonly labels: ProofOnly<List<Int>>,
}
  claim @nodes.size <= max_spots and @labels.size == @nodes.size
  claim every label in @labels { 0 <= label < @nodes.size and @labels[label] == label }
  claim @odd_count == @nodes.count(node => node.is_odd)
  claim every spot in 0..@nodes.size { is_sound(@nodes, @labels, spot) }

// Sizes rise along the way to a root, so that way ends.
spec fn is_sound(nodes: [Node], labels: [Int], spot: Int) -> Bool {
  require 0 <= spot < nodes.size, labels.size == nodes.size

  Node { parent, size, is_odd } = nodes[spot]
  1 <= size <= nodes.size
    and parent < nodes.size
    and labels[parent] == labels[spot]
    and if parent == spot {
      labels[spot] == spot and size == labels.count_of(spot)
    } else {
      labels[spot] != spot and size < nodes[parent].size and not is_odd
    }
}

// Each spot's cluster's size, if it's a root.
pub spec fn Clusters.sizes(self) -> List<Int> {
  claim result.size == @labels.size
  claim every size in result { 1 <= size <= @labels.size }

  @nodes.map(node => Int(node.size))
}

// Whether each spot is the root of an odd cluster.
pub spec fn Clusters.odds(self) -> List<Bool> {
  claim result.size == @labels.size
  claim every spot, is_odd in result {
    if is_odd { @labels[spot] == spot }
  }

  claim (@odd_count > 0) == any is_odd in result { is_odd }

  @nodes.map(node => node.is_odd)
}

pub fn Clusters.new(spots: SpotCount) -> Clusters {
  claim result.labels.size == spots

  Clusters {
    nodes: List.filled_by(spots, spot => Node { parent: u32(spot) }),
    labels: proof_only(range_list(0, spots)),
  }
}

// Makes each spot an even cluster.
pub fn Clusters.clear(edit self) {
  claim @labels == range_list(0, old @labels.size)
  claim every is_odd in @odds() { not is_odd }
  claim every size in @sizes() { size == 1 }

  proof lone_spots_count_once(@nodes.size)
  for spot, edit node in @nodes { node = Node { parent: u32(spot) } }
  @odd_count = 0
  @labels = proof_only(range_list(0, @nodes.size))
}

proof fn lone_spots_count_once(spots: Int) {
  claim every spot in 0..spots { range_list(0, spots).count_of(spot) == 1 }
}

pub inline fn Clusters.make_odd(edit self, root: u32) {
  proved require root < @labels.size, @labels[root] == root, not @odds()[root]
  claim never panics
  claim @labels == old @labels and @odds() == (old self).odds().with_item_at(root, true)
  claim @sizes() == (old self).sizes()

  @nodes[root].is_odd = true
  @odd_count += 1
}

pub inline fn Clusters.size(self, root: u32) -> u32 {
  claim result == @sizes()[root]

  @nodes[root].size
}

pub inline fn Clusters.is_odd(self, root: u32) -> Bool {
  claim result == @odds()[root]

  @nodes[root].is_odd
}

// Halves the path to the root as it goes.
pub inline fn Clusters.find_root(edit self, from: u32) -> u32 {
  proved require from < @labels.size
  claim never panics
  claim terminates
  claim result == @labels[from] and @labels == old @labels and @odd_count == old @odd_count
  claim @sizes() == (old self).sizes() and @odds() == (old self).odds()

  spec before = @nodes
  var spot = from
  while @nodes[spot].parent != spot {
    invariant @nodes.size == before.size and spot < @nodes.size and @labels[spot] == @labels[from]
    invariant @odd_count == @nodes.count(node => node.is_odd)
    invariant every i, node in @nodes {
      node.size == before[i].size and node.is_odd == before[i].is_odd
    }

    invariant every i in 0..@nodes.size { is_sound(@nodes, @labels, i) }
    decreases @nodes.size - @nodes[spot].size

    grandparent = @nodes[@nodes[spot].parent].parent
    @nodes[spot].parent = grandparent
    spot = grandparent
  }

  spot
}

// Puts the smaller cluster under the larger one, or b under a if they're equal. Returns the root of
// both, and then the other.
pub inline fn Clusters.merge(edit self, a: u32, b: u32) -> (u32, u32) {
  proved require a < @labels.size, b < @labels.size, a != b, @labels[a] == a, @labels[b] == b
  spec sizes = (old self).sizes()
  spec odds = (old self).odds()
  claim never panics
  claim result == (a, b) or result == (b, a)
  claim @labels == merged(old @labels, result.1, result.0)
  claim @sizes() == sizes.with_item_at(result.0, sizes[a] + sizes[b])
  claim @odds() == odds.with_item_at(result.0, odds[a] != odds[b]).with_item_at(result.1, false)

  (root, child) = if @nodes[a].size >= @nodes[b].size { (a, b) } else { (b, a) }
  proof merging_adds_counts(@labels, child, root)
  Node { size, is_odd, .. } = @nodes[child]
  @nodes[child] = Node { parent: root, size }

  edit cluster = @nodes[root]
  were_both_odd = cluster.is_odd & is_odd
  cluster.is_odd = cluster.is_odd != is_odd
  cluster.size += size
  @odd_count -= 2 * Int(were_both_odd)
  @labels = proof_only(merged(@labels, child, root))
  (root, child)
}
