// What holds of a Decoder between its rounds and during one, and why an odd cluster can grow.
part of decoder

pub spec fn Decoder.is_between_rounds(self) -> Bool {
  @parts_agree()
    and @has_no_gaps()
    and (every root, size in @queue.sizes {
      size == if @clusters.odds()[root] { @clusters.sizes()[root] } else { 0 }
    })
    and @queue.entries.size <= @torus.spot_count() + @frontiers.reaches().sum()
}

// An odd cluster that isn't in the queue has grown, and will be put back when the round ends.
spec fn Decoder.is_in_a_round(self) -> Bool {
  labels = @clusters.labels
  @parts_agree()
    and (every root in @growing_roots { root < labels.size })
    and (every spot in @growing_spots {
      spot < labels.size and has_grown(labels, @growing_roots, labels[spot])
    })
    and (every root, size in @queue.sizes {
      size == 0 or (@clusters.odds()[root] and size == @clusters.sizes()[root])
    })
    and (every root, is_odd in @clusters.odds() {
      if is_odd {
        @clusters.sizes()[root] >= @queue.smallest
          and (@queue.sizes[root] != 0 or has_grown(labels, @growing_roots, root))
      }
    })
    and @queue.entries.size + @growing_roots.size
      <= @torus.spot_count() + @frontiers.reaches().sum()
}

spec fn Decoder.parts_agree(self) -> Bool {
  @frontiers.labels == @clusters.labels
    and @trees.labels == @clusters.labels
    and @trees.hills.count_of(true) % 2 == 0
    and every root, is_odd in @clusters.odds() {
      is_odd == (hills_in(@trees.labels, @trees.hills, root) % 2 == 1)
    }
}

// A spot that's fully grown has been merged with all of its neighbors.
spec fn Decoder.has_no_gaps(self) -> Bool {
  every spot, reach in @frontiers.reaches() {
    reach < whole_edge or is_surrounded(@torus, @clusters.labels, spot)
  }
}

spec fn is_surrounded(torus: Torus, labels: [Int], spot: Int) -> Bool {
  0 <= spot < labels.size
    and labels.size == torus.spot_count()
    and every way: Direction { labels[torus.beside(spot, way)] == labels[spot] }
}

spec fn has_grown(labels: [Int], roots: [u32], label: Int) -> Bool {
  any root in roots { root < labels.size and labels[root] == label }
}

spec fn has_only_merged(before: Decoder, after: Decoder) -> Bool {
  after.torus == before.torus
    and after.trees.hills == before.trees.hills
    and after.frontiers.reaches() == before.frontiers.reaches()
    and after.growing_roots == before.growing_roots
    and after.growing_spots == before.growing_spots
    and every a, label in before.clusters.labels {
      every b, other in before.clusters.labels {
        if label == other { after.clusters.labels[a] == after.clusters.labels[b] }
      }
    }
}

proof fn merging_keeps_growers(labels: [Int], roots: [u32], child: Int, root: Int) {
  claim every spot, label in labels {
    if has_grown(labels, roots, label) {
      has_grown(merged(labels, child, root), roots, merged(labels, child, root)[spot])
    }
  }
}

// A cluster that can't grow is the whole garden.
proof fn closed_cluster_has_every_spot(torus: Torus, labels: [Int], label: Int, spot: Int) {
  require labels.size == torus.spot_count(), 0 <= spot < labels.size
  require every each, its in labels {
    if its == label { is_surrounded(torus, labels, each) }
  }

  decreases spot
  claim (labels[spot] == label) == (labels[0] == label)

  if spot > 0 {
    way: Direction = if spot < torus.side { :west } else { :north }
    closed_cluster_has_every_spot(torus, labels, label, torus.beside(spot, way))
  }
}

// The whole garden is even, so an odd cluster has a spot that isn't fully grown.
proof fn odd_cluster_can_grow(
  torus: Torus,
  labels: [Int],
  hills: [Bool],
  reaches: [Int],
  label: Int,
) {
  require labels.size == torus.spot_count(), hills.size == labels.size, reaches.size == labels.size
  require hills.count_of(true) % 2 == 0, hills_in(labels, hills, label) % 2 == 1
  require every spot, reach in reaches { reach < whole_edge or is_surrounded(torus, labels, spot) }
  claim any spot, reach in reaches { labels[spot] == label and reach < whole_edge }

  if every spot, its in labels {
    if its == label { is_surrounded(torus, labels, spot) }
  } {
    prove every spot, its in labels { (its == label) == (labels[0] == label) } by {
      closed_cluster_has_every_spot(torus, labels, label, spot)
    }
  }
}
