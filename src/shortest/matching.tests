import random

// The most pairs that can be made of the nodes whose bits are set, by trying every way.
fn most_pairs(nodes: Int, links: [(Size, Size)]) -> Int {
  if nodes == 0 { return 0 }
  first = nodes & -nodes
  var most = most_pairs(nodes ^ first, links)
  for (a, b) in links {
    ends = (1 << a) | (1 << b)
    if (ends & first) != 0 and (ends & nodes) == ends {
      most = max(most, 1 + most_pairs(nodes ^ ends, links))
    }
  }

  most
}

fn expect_a_largest_matching(count: Size, links: [(Size, Size)]) {
  var matching = Matching(count, links), mated = 0
  everyone = (1 << count) - 1
  most = most_pairs(everyone, links)
  is_spare = List.filled_by(count, node => most_pairs(everyone ^ (1 << node), links) == most)
  for node in 0..count {
    if matching.mate(node) is some(mate) {
      expect matching.mate(mate) == node and (links.has((node, mate)) or links.has((mate, node)))
      mated += 1
    }

    is_near_spare =
      links.any(((a, b)) => (a == node and is_spare[b]) or (b == node and is_spare[a]))
    expect matching.role(node)
      == if is_spare[node] { :spare } else if is_near_spare { :scarce } else { :settled }
  }

  expect mated == 2 * most

  // Each group of linked spare nodes has one base, and each has one node more than can be paired.
  for (a, b) in links {
    expect (matching.base(a) == matching.base(b)) == (is_spare[a] and is_spare[b])
  }

  bases = Set.of(
    List
      .filled_by(count, node => node)
      .filter(node => is_spare[node])
      .map(node => matching.base(node))
  )
  scarce = List.filled_by(count, node => matching.role(node)).count(role => role == :scarce)
  expect bases.size - scarce == count - mated
}

test "a path through a blossom is found, whichever way the links are listed" {
  var links: List<(Size, Size)> = [(0, 1), (1, 2), (2, 3), (3, 4), (4, 0), (1, 5), (3, 6), (6, 7)]
  if each(false, true) { links.reverse() }
  matching = Matching(8, links)
  expect List.filled_by(8, node => matching.mate(node) else 8) == [4, 5, 3, 2, 0, 1, 7, 6]
}

test "every graph of five nodes gets a largest matching, and the right roles" {
  for chosen in 0..1 << 10 {
    var links = List<(Size, Size)>(), bit = 1
    for a in 0..5 {
      for b in 0..a {
        if (chosen & bit) != 0 { links.push((a, b)) }
        bit *= 2
      }
    }

    expect_a_largest_matching(5, links)
  }
}

test "a larger graph, which may have a link twice, gets a largest matching and the right roles" (
  seed: u64,
) {
  var rng = random.new(seed)
  count = 2 + rng.below(11)
  links = List.filled_by(rng.below(2 * count), _ => {
    a = rng.below(count)
    (Size(a), Size((a + 1 + rng.below(count - 1)) % count))
  })

  expect_a_largest_matching(count, links)
}
