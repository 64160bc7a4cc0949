// Why the edges have no cycle, and so why peeling leaves none of them.
//
// The proof keeps the distance along a tree between each two of its spots. From any spot just one
// edge leads nearer to another, so the spot that's farthest from it is a leaf.
part of trees

spec data Distances { table: List<List<Int>> = [] }

spec fn Distances.between(self, from: Int, to: Int) -> Int {
  opaque

  claim result >= 0

  if 0 <= from < @table.size and 0 <= to < @table[from].size { max(@table[from][to], 0) } else { 0 }
}

// The distance between two spots, once an edge has joined the trees of a and b.
spec fn Distances.by_way_of(self, labels: [Int], a: Int, b: Int, from: Int, to: Int) -> Int {
  if labels.get(from) == labels.get(to) { return @between(from, to) }
  if labels.get(from) == labels.get(a) {
    @between(from, a) + 1 + @between(b, to)
  } else {
    @between(from, b) + 1 + @between(a, to)
  }
}

spec fn Distances.joined(self, labels: [Int], a: Int, b: Int) -> Distances {
  opaque

  claim every from in 0..labels.size {
    every to in 0..labels.size {
      result.between(from, to) == @by_way_of(labels, a, b, from, to)
    }
  }

  spots = range_list(0, labels.size)
  Distances { table: spots.map(from => spots.map(to => @by_way_of(labels, a, b, from, to))) }
}

spec fn has_way(ways: u8, way: Direction) -> Bool { has_bit(ways, Int(way)) }
spec fn is_leaf(ways: u8) -> Bool { ways == 1 or ways == 2 or ways == 4 or ways == 8 }

proof fn toggling_a_way(ways: u8, way: Direction) {
  claim every other: Direction {
    has_way(ways ^ bit(way), other) == (has_way(ways, other) != (other == way))
  }
}

// Each edge is marked at both ends, which have the same label.
spec fn stay_in_clusters(torus: Torus, edges: [u8], labels: [Int]) -> Bool {
  edges.size == torus.spot_count() and labels.size == edges.size and every spot in 0..edges.size {
    every way: Direction {
      if has_way(edges[spot], way) {
        has_way(edges[torus.beside(spot, way)], way.opposite)
          and labels[torus.beside(spot, way)] == labels[spot]
          and labels[spot] != peeled
      }
    }
  }
}

// Whether each of a spot's edges leads nearer to `top` or farther from it, and just one leads
// nearer unless the spot is `top`.
spec fn hangs_from(torus: Torus, ways: u8, distances: Distances, top: Int, spot: Int) -> Bool {
  opaque

  here = distances.between(top, spot)
  (every way: Direction {
    if has_way(ways, way) { distances.between(top, torus.beside(spot, way)) != here }
  })
    and Direction.all.count(
      way => has_way(ways, way) and distances.between(top, torus.beside(spot, way)) < here
    ) == Int(spot != top)
}

spec fn are_trees(torus: Torus, edges: [u8], labels: [Int], distances: Distances) -> Bool {
  edges.size == labels.size and every top, label in labels {
    every spot, ways in edges {
      if label != peeled and labels[spot] == label { hangs_from(torus, ways, distances, top, spot) }
    }
  }
}

spec fn has_one_more_edge(torus: Torus, fewer: [u8], more: [u8], a: Int, way: Direction) -> Bool {
  0 <= a < fewer.size and more.size == fewer.size and every spot in 0..fewer.size {
    every other: Direction {
      has_way(more[spot], other)
        == (has_way(fewer[spot], other)
          or (spot == a and other == way)
          or (spot == torus.beside(a, way) and other == way.opposite))
    }
  }
}

proof fn joining_keeps_a_spot_hanging(
  torus: Torus,
  before: [u8],
  after: [u8],
  labels: [Int],
  distances: Distances,
  a: Int,
  way: Direction,
  top: Int,
  spot: Int,
) {
  spec b = torus.beside(a, way)

  require stay_in_clusters(torus, before, labels), are_trees(torus, before, labels, distances)
  require has_one_more_edge(torus, before, after, a, way),
    0 <= top < labels.size,
    0 <= spot < labels.size
  require labels[a] != labels[b], labels[a] != peeled, labels[b] != peeled, labels[top] != peeled
  require labels[top] == labels[spot]
    or (labels[top] == labels[a] and labels[spot] == labels[b])
    or (labels[top] == labels[b] and labels[spot] == labels[a])

  claim hangs_from(torus, after[spot], distances.joined(labels, a, b), top, spot)

  near = if labels[top] == labels[spot] { top } else if labels[spot] == labels[a] { a } else { b }
  joined = distances.joined(labels, a, b)
  offset = joined.between(top, spot) - distances.between(near, spot)
  prove hangs_from(torus, before[spot], distances, near, spot)
  prove every other: Direction {
    if has_way(before[spot], other) {
      joined.between(top, torus.beside(spot, other))
        == offset + distances.between(near, torus.beside(spot, other))
    }
  }

  prove not has_way(before[a], way) and not has_way(before[b], way.opposite)
}

proof fn joining_keeps_trees(
  torus: Torus,
  before: [u8],
  after: [u8],
  labels: [Int],
  distances: Distances,
  a: Int,
  way: Direction,
  root: u32,
  child: u32,
) {
  spec b = torus.beside(a, way)

  require stay_in_clusters(torus, before, labels), are_trees(torus, before, labels, distances)
  require has_one_more_edge(torus, before, after, a, way), root != child
  require (labels[a] == root and labels[b] == child) or (labels[a] == child and labels[b] == root)

  claim stay_in_clusters(torus, after, merged(labels, child, root))
  claim are_trees(torus, after, merged(labels, child, root), distances.joined(labels, a, b))

  joined = merged(labels, child, root)
  prove every top, label in joined {
    every spot, ways in after {
      if label != peeled and joined[spot] == label {
        hangs_from(torus, ways, distances.joined(labels, a, b), top, spot)
      }
    }
  } by {
    joining_keeps_a_spot_hanging(torus, before, after, labels, distances, a, way, top, spot)
  }
}

proof fn cutting_keeps_trees(
  torus: Torus,
  before: [u8],
  after: [u8],
  labels: [Int],
  distances: Distances,
  leaf: Int,
  way: Direction,
) {
  spec inner = torus.beside(leaf, way)

  require stay_in_clusters(torus, before, labels), are_trees(torus, before, labels, distances)
  require has_one_more_edge(torus, after, before, leaf, way),
    after[leaf] == 0,
    not has_way(after[inner], way.opposite)
  require every spot, ways in before { spot == leaf or spot == inner or after[spot] == ways }

  claim stay_in_clusters(torus, after, labels.with_item_at(leaf, peeled))
  claim are_trees(torus, after, labels.with_item_at(leaf, peeled), distances)

  prove has_way(before[leaf], way)
  prove every top, label in labels {
    if top != leaf and label == labels[leaf] {
      hangs_from(torus, after[inner], distances, top, inner)
    }
  } by {
    prove hangs_from(torus, before[leaf], distances, top, leaf)
    prove hangs_from(torus, before[inner], distances, top, inner)
    unfold hangs_from(torus, before[leaf], distances, top, leaf)
    prove distances.between(top, inner) < distances.between(top, leaf)
    unfold hangs_from(torus, before[inner], distances, top, inner)
    unfold hangs_from(torus, after[inner], distances, top, inner)
  }
}

proof fn cutting_keeps_parity(
  labels: [Int],
  before: [Bool],
  after: [Bool],
  leaf: Int,
  inner: Int,
  label: Int,
) {
  require 0 <= leaf < labels.size,
    0 <= inner < labels.size,
    leaf != inner,
    labels[leaf] == labels[inner]
  require before.size == labels.size, label != peeled
  require after
    == before.with_item_at(leaf, false).with_item_at(inner, before[inner] != before[leaf])
  claim hills_in(labels.with_item_at(leaf, peeled), after, label) % 2
    == hills_in(labels, before, label) % 2

  rest = labels.with_item_at(leaf, peeled)
  count_differs_at_two(
    labels.size,
    leaf,
    inner,
    spot => labels.get(spot) == label and before.get(spot) == true,
    spot => rest.get(spot) == label and after.get(spot) == true,
  )
}

// The spot with that label, among the first ones, that's farthest from `top`.
spec fn farthest(labels: [Int], distances: Distances, top: Int, spots: Int) -> Int {
  require 0 <= top < labels.size, 0 <= spots <= labels.size
  decreases spots
  claim 0 <= result < labels.size and labels[result] == labels[top]
  claim every spot in 0..spots {
    if labels[spot] == labels[top] {
      distances.between(top, spot) <= distances.between(top, result)
    }
  }

  if spots == 0 { return top }
  best = farthest(labels, distances, top, spots - 1)
  is_farther = distances.between(top, spots - 1) > distances.between(top, best)
  if labels[spots - 1] == labels[top] and is_farther { spots - 1 } else { best }
}

proof fn leafless_tree_is_one_spot(trees: Trees, top: Int, spot: Int) {
  require every ways in trees.edges { not is_leaf(ways) }
  require 0 <= top < trees.labels.size, 0 <= spot < trees.labels.size
  require trees.labels[top] != peeled, trees.labels[spot] == trees.labels[top]
  claim spot == top

  torus = trees.neighbors.torus
  last = farthest(trees.labels, trees.distances, top, trees.labels.size)
  prove every way: Direction {
    if has_way(trees.edges[last], way) {
      trees.distances.between(top, torus.beside(last, way)) <= trees.distances.between(top, last)
    }
  }

  prove hangs_from(torus, trees.edges[last], trees.distances, top, last)
  prove Direction.all.count(way => has_way(trees.edges[last], way)) == Int(last != top)
  prove hangs_from(torus, trees.edges[top], trees.distances, spot, top)
}

proof fn leafless_trees_have_no_hills(trees: Trees, spot: Int) {
  require trees.are_even(),
    0 <= spot < trees.hills.size,
    every ways in trees.edges { not is_leaf(ways) }
  claim not trees.hills[spot]

  label = trees.labels[spot]
  if label != peeled {
    prove every other, its in trees.labels {
      if its == label { other == spot }
    } by {
      leafless_tree_is_one_spot(trees, spot, other)
    }

    lone_spot_has_its_own_hill(trees.labels, trees.hills, spot)
  }
}
