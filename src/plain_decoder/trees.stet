// The edges that have merged clusters, which make a tree of each, and the hills on those trees.
part proofs/trees

import ../garden/counts { count_differs_at_two }
import ../garden/torus { Direction, Edge, Torus, beside_goes_both_ways }
import ../garden/tunnels { Tunnels, flip_moves_hills }
import ./labels { hills_in, lone_spot_has_its_own_hill, merged }
import ./neighbors { Neighbors }

// A bit for each Direction.
type Ways = u8 where it < 16

// The label of a spot that has been peeled off its tree.
const peeled = -1

pub type Trees {
  pub readonly neighbors: Neighbors,
  pub readonly hills: List<Bool>,
  edges: List<Ways>,
  pub readonly labels: ProofOnly<List<Int>>,
  distances: ProofOnly<Distances>,
}
  claim @hills.size == @labels.size and @labels.size == @neighbors.torus.spot_count()
  claim every spot, label in @labels {
    if label == peeled { not @hills[spot] } else { 0 <= label < @labels.size }
  }
  claim stay_in_clusters(@neighbors.torus, @edges, @labels)
  claim are_trees(@neighbors.torus, @edges, @labels, @distances)

pub spec fn Trees.are_even(self) -> Bool {
  every label in 0..@labels.size { hills_in(@labels, @hills, label) % 2 == 0 }
}

pub fn Trees.new(torus: Torus) -> Trees {
  claim result.neighbors.torus == torus

  count = torus.spot_count()
  Trees {
    neighbors: Neighbors(torus),
    hills: List.filled(count, false),
    edges: List.filled(count, 0),
    labels: proof_only(range_list(0, count)),
    distances: proof_only(Distances {}),
  }
}

// Makes each spot a tree with no hill.
pub fn Trees.clear(edit self) {
  claim @neighbors == old @neighbors and @labels == range_list(0, old @labels.size)
  claim every has_hill in @hills { not has_hill }

  @hills.fill(false)
  @edges.fill(0)
  @labels = proof_only(range_list(0, @hills.size))
  @distances = proof_only(Distances {})
}

pub inline fn Trees.add_hill(edit self, spot: u32) {
  proved require spot < @labels.size, @labels[spot] >= 0
  claim @neighbors == old @neighbors and @labels == old @labels
  claim @hills == (old @hills).with_item_at(spot, true)

  @hills[spot] = true
}

pub fn Trees.has_edge(self, spot: u32, way: Direction) -> Bool { @edges[spot] & bit(way) != 0 }

fn bit(way: Direction) -> Ways { u8(1) << Int(way) }

// Joins two trees by an edge. Their labels are `root` and `child`, in either order.
pub inline fn Trees.join(edit self, spot: u32, way: Direction, root: u32, child: u32) {
  spec other = (old @neighbors).torus.beside(spot, way)
  proved require spot < @labels.size, root != child
  proved require (@labels[spot] == root and @labels[other] == child)
    or (@labels[spot] == child and @labels[other] == root)
  claim never panics
  claim @neighbors == old @neighbors and @hills == old @hills
  claim @labels == merged(old @labels, child, root)

  spec before = @edges
  neighbor = @neighbors.of(spot, way)
  @edges[spot] |= bit(way)
  @edges[neighbor] |= bit(way.opposite)

  proof {
    joining_keeps_trees(
      @neighbors.torus, before, @edges, @labels, @distances, spot, way, root, child,
    )
  }

  @distances = proof_only(@distances.joined(@labels, spot, neighbor))
  @labels = proof_only(merged(@labels, child, root))
}

// Takes the trees apart a leaf at a time, and returns the repair. Calls `on_flip` with each of its
// edges in turn. Each tree has an even number of hills, so none is left on its last spot.
pub inline fn Trees.peel(edit self, on_flip: fn(Edge)) -> Tunnels {
  proved require @are_even()
  claim result.torus == old @neighbors.torus and @neighbors == old @neighbors
  claim every spot, had_hill in old @hills { result.has_hill(spot) == had_hill }

  var repair = Tunnels.new(@neighbors.torus)
  for first in 0..@edges.size {
    invariant @neighbors == old @neighbors and repair.torus == @neighbors.torus and @are_even()
    invariant every spot, had_hill in old @hills {
      repair.has_hill(spot) == (had_hill != @hills[spot])
    }

    invariant every spot in 0..first { not is_leaf(@edges[spot]) }

    var leaf = u32(first)
    while @edges[leaf].is_power_of_two() {
      invariant @neighbors == old @neighbors and repair.torus == @neighbors.torus and @are_even()
      invariant every spot, had_hill in old @hills {
        repair.has_hill(spot) == (had_hill != @hills[spot])
      }

      invariant leaf < @edges.size
      invariant every spot in 0..first + 1 { spot == leaf or not is_leaf(@edges[spot]) }
      decreases @labels.count(label => label != peeled)

      way = Direction.all[@edges[leaf].trailing_zeros()]
      if @hills[leaf] {
        edge = repair.torus.edge(leaf, way)
        spec before = repair
        repair.flip(edge)
        proof flip_moves_hills(before, repair, leaf, way)
        on_flip(edge)
      }

      leaf = @cut_leaf(leaf, way)
    }
  }

  prove every spot, has_hill in @hills { not has_hill } by {
    leafless_trees_have_no_hills(self, spot)
  }

  repair
}

// Removes a leaf's edge, and returns the spot at its other end. If the leaf has a hill, that moves
// inward too.
inline fn Trees.cut_leaf(edit self, leaf: u32, way: Direction) -> u32 {
  proved require leaf < @edges.size, @edges[leaf] == bit(way), @are_even()
  claim never panics
  claim @neighbors == old @neighbors
    and result == @neighbors.torus.beside(leaf, way)
    and @are_even()
  claim every spot, had_hill in old @hills {
    @hills[spot] == (had_hill != ((old @hills)[leaf] and (spot == leaf or spot == result)))
  }

  claim @edges[leaf] == 0
  claim every spot, ways in old @edges { spot == leaf or spot == result or @edges[spot] == ways }
  claim (old @labels)[leaf] != peeled and @labels == (old @labels).with_item_at(leaf, peeled)

  spec edges = @edges
  spec hills = @hills
  inner = @neighbors.of(leaf, way)
  @edges[leaf] = 0
  @edges[inner] ^= bit(way.opposite)
  had_hill = replace(edit @hills[leaf], false)
  @hills[inner] = @hills[inner] != had_hill

  proof {
    toggling_a_way(edges[inner], way.opposite)
    cutting_keeps_trees(@neighbors.torus, edges, @edges, @labels, @distances, leaf, way)
  }

  prove every label in 0..@labels.size {
    hills_in(@labels.with_item_at(leaf, peeled), @hills, label) % 2 == 0
  } by {
    cutting_keeps_parity(@labels, hills, @hills, leaf, inner, label)
  }

  @labels = proof_only(@labels.with_item_at(leaf, peeled))
  inner
}
