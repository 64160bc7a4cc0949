// For proofs about clusters. A list of labels says which cluster each spot is in, and a cluster is
// named by its root.

pub spec fn merged(labels: [Int], child: Int, root: Int) -> List<Int> {
  claim result.size == labels.size
  claim every spot, label in result {
    label == if labels[spot] == child { root } else { labels[spot] }
  }

  labels.map(label => if label == child { root } else { label })
}

pub proof fn merging_adds_counts(labels: [Int], child: Int, root: Int) {
  require child != root

  spec after = merged(labels, child, root)
  claim after.count_of(root) == labels.count_of(root) + labels.count_of(child)
  claim every other in labels {
    other == root or other == child or after.count_of(other) == labels.count_of(other)
  }
}

pub spec fn hills_in(labels: [Int], hills: [Bool], label: Int) -> Int {
  range_list(0, labels.size).count(spot => labels.get(spot) == label and hills.get(spot) == true)
}

pub proof fn merging_adds_hills(labels: [Int], hills: [Bool], child: Int, root: Int, label: Int) {
  require child != root
  claim hills_in(merged(labels, child, root), hills, label)
    == if label == root {
      hills_in(labels, hills, root) + hills_in(labels, hills, child)
    } else if label == child {
      0
    } else {
      hills_in(labels, hills, label)
    }
}

pub proof fn lone_spot_has_its_own_hill(labels: [Int], hills: [Bool], spot: Int) {
  require 0 <= spot < labels.size, hills.size == labels.size
  require every other, label in labels {
    if label == labels[spot] { other == spot }
  }

  claim hills_in(labels, hills, labels[spot]) == Int(hills[spot])

  count_differs_at(
    range_list(0, labels.size),
    spot,
    each => labels.get(each) == labels[spot] and hills.get(each) == true,
    _ => false,
  )
}
