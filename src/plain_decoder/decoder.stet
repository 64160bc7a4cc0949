// The union-find decoder of Delfosse and Nickerson (2017), which is told only where the hills are.
//
// Each hill starts as a cluster. In each round, the smallest clusters that hold an odd number of
// hills grow by half an edge, and clusters that touch are merged. The edges that merged them form a
// forest. Once every cluster is even, the forest is peeled from its leaves, which pairs the hills.
//
// The time is nearly linear in the garden's area. A round visits only the frontiers of the clusters
// that grow, a spot leaves its frontier after two visits, and frontiers are joined in constant
// time.
part proofs/decoder

import ../garden/torus { Direction, Edge, Spot, Torus, beside_goes_both_ways }
import ../garden/tunnels { Tunnels }
import ./clusters { Clusters }
import ./frontiers { Frontiers, Reach, whole_edge }
import ./labels { hills_in, lone_spot_has_its_own_hill, merged, merging_adds_hills }
import ./size_queue { SizeQueue }
import ./trees { Trees }

// One Decoder can be used for many gardens of the same size, and keeps its memory between them.
pub type Decoder {
  pub readonly torus: Torus,
  clusters: Clusters,
  frontiers: Frontiers,
  trees: Trees,
  queue: SizeQueue,

  // The clusters and the spots that grow in the current round.
  growing_roots: List<u32> = [],
  growing_spots: List<u32> = [],
}
  claim @trees.neighbors.torus == @torus and @queue.sizes.size == @torus.spot_count()
  claim @clusters.labels.size == @torus.spot_count()
    and @frontiers.labels.size == @torus.spot_count()

pub fn Decoder.new(torus: Torus) -> Decoder {
  claim never panics
  claim result.torus == torus

  count = torus.spot_count()
  Decoder {
    torus,
    clusters: Clusters(count),
    frontiers: Frontiers(count),
    trees: Trees(torus),
    queue: SizeQueue(count),
  }
}

// Returns a repair that clears the hills.
pub fn Decoder.decode(edit self, hills: [Spot]) -> Tunnels {
  require @torus.can_have_hills(hills)
  claim never panics
  claim terminates
  claim @torus == old @torus and result.torus == @torus
  claim every spot in 0..@torus.spot_count() { result.has_hill(spot) == hills.has(spot) }

  @start(hills)
  spec marked = @trees.hills
  while @is_growing() {
    // The rounds move no hill, and each uses up some of the room that spots have to grow.
    invariant @is_between_rounds() and @torus == old @torus and @trees.hills == marked
    decreases whole_edge * @torus.spot_count() - @frontiers.reaches().sum()

    @grow()
  }

  @peel(_ => {})
}

// Forgets the last garden, and makes each of these hills a cluster.
pub fn Decoder.start(edit self, hills: [Spot]) {
  require @torus.can_have_hills(hills)
  claim never panics
  claim @is_between_rounds() and @torus == old @torus
  claim every spot, has_hill in @trees.hills { has_hill == hills.has(spot) }

  @clusters.clear()
  @frontiers.clear()
  @trees.clear()
  @queue.clear()
  for done, hill in hills {
    invariant @trees.neighbors.torus == @torus and @queue.sizes.size == @torus.spot_count()
    invariant @trees.labels == range_list(0, @torus.spot_count())
      and @clusters.labels == @trees.labels
    invariant @trees.hills == @clusters.odds() and @trees.hills.count_of(true) == done
    invariant every spot, has_hill in @trees.hills { has_hill == hills[..done].has(spot) }
    invariant every spot, has_hill in @trees.hills { @queue.sizes[spot] == Int(has_hill) }
    invariant every size in @clusters.sizes() { size == 1 }
    invariant @queue.smallest == 1 and @queue.entries.size == done

    prove every i in 0..done { hills[i] < hill }
    @trees.add_hill(u32(hill))
    @clusters.make_odd(u32(hill))
    @queue.add(u32(hill), 1)
  }

  prove every spot, has_hill in @trees.hills {
    hills_in(@trees.labels, @trees.hills, spot) == Int(has_hill)
  } by {
    lone_spot_has_its_own_hill(@trees.labels, @trees.hills, spot)
  }
}

pub fn Decoder.is_growing(self) -> Bool { @clusters.odd_count > 0 }

pub fn Decoder.reach(self, spot: Spot) -> Reach { @frontiers.reach(u32(spot)) }

pub fn Decoder.has_forest_edge(self, spot: Spot, way: Direction) -> Bool {
  @trees.has_edge(u32(spot), way)
}

pub fn Decoder.is_in_odd_cluster(edit self, spot: Spot) -> Bool {
  require spot < @torus.spot_count()
  claim @torus == old @torus and @is_between_rounds() == (old self).is_between_rounds()

  root = @clusters.find_root(u32(spot))
  @clusters.is_odd(root)
}

// Runs one round. All of the growth comes before any merging, so the clusters that result don't
// depend on the order of the queue.
pub fn Decoder.grow(edit self) {
  require @is_growing()
  proved require @is_between_rounds()
  claim never panics
  claim terminates
  claim @is_between_rounds() and @torus == old @torus and @trees.hills == old @trees.hills

  // Each spot that a round visits grows, and none can grow more than twice.
  claim @growing_spots.size > 0
  claim @frontiers.reaches().sum() == (old @frontiers).reaches().sum() + @growing_spots.size

  @extend_smallest()
  spec (roots, spots, reaches) = (@growing_roots, @growing_spots, @frontiers.reaches())
  for i in 0..@growing_spots.size {
    invariant @growing_roots == roots
      and @growing_spots == spots
      and @frontiers.reaches() == reaches
    invariant every spot, reach in reaches {
      reach < whole_edge
        or is_surrounded(@torus, @clusters.labels, spot)
        or any later in i..spots.size { spots[later] == spot }
    }

    @merge_neighbors(@growing_spots[i])
  }

  @queue_odd_clusters()
}

// Grows the smallest odd clusters by half an edge.
inline fn Decoder.extend_smallest(edit self) {
  proved require @is_between_rounds(), @is_growing()
  claim never panics
  claim terminates
  claim @is_in_a_round() and @torus == old @torus and @trees.hills == old @trees.hills
  claim @growing_spots.size > 0
  claim @frontiers.reaches().sum() == (old @frontiers).reaches().sum() + @growing_spots.size
  claim every spot, reach in @frontiers.reaches() {
    reach < whole_edge
      or is_surrounded(@torus, @clusters.labels, spot)
      or any each in @growing_spots { each == spot }
  }

  spec before = @frontiers.reaches()
  prove every root, is_odd in @clusters.odds() {
    if is_odd {
      any spot, reach in before { @clusters.labels[spot] == root and reach < whole_edge }
    }
  } by {
    odd_cluster_can_grow(@torus, @clusters.labels, @trees.hills, before, root)
  }

  @queue.take_smallest(edit @growing_roots)
  prove every root in @growing_roots { root < before.size and @clusters.odds()[root] }
  @growing_spots.clear()
  for done, root in @growing_roots {
    invariant @frontiers.labels == @clusters.labels and @growing_spots.size >= done
    invariant @frontiers.reaches().sum() == before.sum() + @growing_spots.size

    invariant every spot, reach in before {
      @frontiers.reaches()[spot] == reach
        or any i in 0..done { @growing_roots[i] == @clusters.labels[spot] }
    }

    prove @clusters.odds()[root] and has_grown(@clusters.labels, @growing_roots, root)

    @frontiers.extend(root, edit @growing_spots)
  }
}

// Merges a spot's cluster with each one that it's now joined to by a whole edge.
inline fn Decoder.merge_neighbors(edit self, spot: u32) {
  proved require @is_in_a_round(), @growing_spots.has(spot)
  claim never panics
  claim terminates
  claim @is_in_a_round() and has_only_merged(old self, self)
  claim if @frontiers.reaches()[spot] == whole_edge {
    is_surrounded(@torus, @clusters.labels, spot)
  }

  reach = @frontiers.reach(spot)
  var root = @clusters.find_root(spot)
  for done, way in Direction.all {
    invariant @is_in_a_round()
      and has_only_merged(old self, self)
      and root == @clusters.labels[spot]
    invariant every met: Direction {
      if reach == whole_edge and Int(met) < done {
        @clusters.labels[@torus.beside(spot, met)] == root
      }
    }

    neighbor = @trees.neighbors.of(spot, way)
    if reach + @frontiers.reach(neighbor) < whole_edge { continue }
    other = @clusters.find_root(neighbor)
    if other != root { root = @merge(spot, way, root, other) }
  }
}

// Merges a spot's cluster, a, with b, which is in that direction. Returns the root of both.
inline fn Decoder.merge(edit self, spot: u32, way: Direction, a: u32, b: u32) -> u32 {
  proved require @is_in_a_round(), @growing_spots.has(spot), a != b
  proved require @clusters.labels[spot] == a, @clusters.labels[@torus.beside(spot, way)] == b
  claim never panics
  claim @is_in_a_round() and has_only_merged(old self, self)
  claim @clusters.labels[spot] == result and @clusters.labels[@torus.beside(spot, way)] == result

  spec before = @clusters.labels
  (root, child) = @clusters.merge(a, b)
  @frontiers.join(root, child)
  @trees.join(spot, way, root, child)
  @queue.remove(a)
  @queue.remove(b)

  prove every label, is_odd in @clusters.odds() {
    is_odd == (hills_in(@trees.labels, @trees.hills, label) % 2 == 1)
  } by {
    merging_adds_hills(before, @trees.hills, child, root, label)
  }

  proof merging_keeps_growers(before, @growing_roots, child, root)
  prove has_grown(before, @growing_roots, a) and has_grown(@clusters.labels, @growing_roots, root)
  root
}

// Every merge involves a cluster that grew, so this finds each one that has changed.
inline fn Decoder.queue_odd_clusters(edit self) {
  proved require @is_in_a_round(), @has_no_gaps()
  claim never panics
  claim terminates
  claim @is_between_rounds() and has_only_merged(old self, self)

  for i in 0..@growing_roots.size {
    invariant @clusters.labels == old @clusters.labels and @queue.sizes.size == @torus.spot_count()
    invariant @clusters.odds() == (old @clusters).odds()
      and @clusters.sizes() == (old @clusters).sizes()
    invariant @queue.smallest == old @queue.smallest
      and @queue.entries.size <= old @queue.entries.size + i
    invariant every root, size in @queue.sizes {
      size == 0 or (@clusters.odds()[root] and size == @clusters.sizes()[root])
    }

    invariant every root, size in old @queue.sizes { size == 0 or @queue.sizes[root] != 0 }
    invariant every done in 0..i {
      if @clusters.odds()[@clusters.labels[@growing_roots[done]]] {
        @queue.sizes[@clusters.labels[@growing_roots[done]]] != 0
      }
    }

    root = @clusters.find_root(@growing_roots[i])
    if @clusters.is_odd(root) and @queue.sizes[root] == 0 { @queue.add(root, @clusters.size(root)) }
  }
}

// Returns the repair, and calls `on_flip` with each of its edges in turn.
pub inline fn Decoder.peel(edit self, on_flip: fn(Edge)) -> Tunnels {
  require not @is_growing()
  proved require @is_between_rounds()

  @trees.peel(on_flip)
}
