// For proofs about clusters. A list of labels says which cluster each spot is in, and a cluster is
// named by its root.

pub spec fn merged(labels: [Int], child: Int, root: Int) -> List<Int> {
  claim result.size == labels.size
  claim every spot, label in result {
    label == if labels[spot] == child { root } else { labels[spot] }
  }

  labels.map(label => if label == child { root } else { label })
}

pub proof fn merging_adds_counts(labels: [Int], child: Int, root: Int) {
  require child != root

  spec after = merged(labels, child, root)
  claim after.count_of(root) == labels.count_of(root) + labels.count_of(child)
  claim every other in labels {
    other == root or other == child or after.count_of(other) == labels.count_of(other)
  }
}
