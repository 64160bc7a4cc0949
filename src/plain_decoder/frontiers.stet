// How far each spot has grown, and for each cluster, a linked list of the spots that still can.
import ../garden/torus { SpotCount }
import ./labels { merged }

// How many half edges a cluster has grown out from a spot, in all four directions. An edge joins
// its ends when their reaches add up to a whole edge.
pub type Reach = u8 where it <= whole_edge
pub const whole_edge = 2

// Ends a linked list.
const end = u32.max_value()

// `first` and `last` are those of the frontier whose root this is.
type Node { reach: Reach = 0, next: u32 = end, first: u32, last: u32 }

pub type Frontiers {
  nodes: List<Node>,
  pub readonly labels: ProofOnly<List<Int>>,
  lists: ProofOnly<List<List<Int>>>,  // By root.
}
  claim @nodes.size < end and @labels.size == @nodes.size and @lists.size == @nodes.size
  claim every label in @labels { 0 <= label < @nodes.size }
  claim every root, list in @lists { is_linked(@nodes, root, list) }

  // A frontier has just the spots of its cluster that can still grow.
  claim every root, list in @lists {
    every spot in list { @labels[spot] == root and @nodes[spot].reach < whole_edge }
  }
  claim every spot, node in @nodes {
    if node.reach < whole_edge { @lists[@labels[spot]].has(spot) }
  }

spec fn is_linked(nodes: [Node], root: Int, list: [Int]) -> Bool {
  0 <= root < nodes.size
    and (every spot in list { 0 <= spot < nodes.size })
    and (every j in 0..list.size {
      every i in 0..j { list[i] != list[j] }
    })
    and nodes[root].first == item_or_end(list, 0)
    and (list.size == 0 or nodes[root].last == list[list.size - 1])
    and every i, spot in list { nodes[spot].next == item_or_end(list, i + 1) }
}

spec fn item_or_end(list: [Int], i: Int) -> Int {
  if 0 <= i < list.size { list[i] } else { end }
}

pub spec fn Frontiers.reaches(self) -> List<Int> {
  claim result.size == @labels.size and 0 <= result.sum() <= whole_edge * result.size
  claim every reach in result { 0 <= reach <= whole_edge }

  @nodes.map(node => Int(node.reach))
}

pub fn Frontiers.new(spots: SpotCount) -> Frontiers {
  claim result.labels.size == spots

  Frontiers {
    nodes: List.filled_by(spots, spot => lone_node(u32(spot))),
    labels: proof_only(range_list(0, spots)),
    lists: proof_only(range_list(0, spots).map(spot => [spot])),
  }
}

fn lone_node(spot: u32) -> Node { Node { first: spot, last: spot } }

// Makes each spot a cluster that hasn't grown.
pub fn Frontiers.clear(edit self) {
  claim @labels == range_list(0, old @labels.size)
  claim every reach in @reaches() { reach == 0 }

  for spot, edit node in @nodes { node = lone_node(u32(spot)) }
  @labels = proof_only(range_list(0, @nodes.size))
  @lists = proof_only(range_list(0, @nodes.size).map(spot => [spot]))
}

pub inline fn Frontiers.reach(self, spot: u32) -> Reach {
  claim result == @reaches()[spot]

  @nodes[spot].reach
}

// Puts the child's frontier after the root's.
pub inline fn Frontiers.join(edit self, root: u32, child: u32) {
  proved require root < @labels.size, child < @labels.size, root != child
  claim never panics
  claim @labels == merged(old @labels, child, root) and @reaches() == (old self).reaches()

  spec before = @nodes
  spec (own, added) = (@lists[root], @lists[child])
  (first, last) = (replace(edit @nodes[child].first, end), @nodes[child].last)
  if first != end { append(edit @nodes, root, first, last) }

  prove is_linked(@nodes, root, own + added)
  prove every other, list in @lists {
    other == root or other == child or is_linked(@nodes, other, list)
  }

  @labels = proof_only(merged(@labels, child, root))
  @lists = proof_only(@lists.with_item_at(root, own + added).with_item_at(child, []))
}

inline fn append(edit nodes: [Node], root: u32, first: u32, last: u32) {
  if nodes[root].first == end {
    nodes[root].first = first
  } else {
    nodes[nodes[root].last].next = first
  }

  nodes[root].last = last
}

// Grows each spot of a cluster's frontier, and adds it to `grown`. Those that now reach all of
// their neighbors leave the frontier.
pub inline fn Frontiers.extend(edit self, root: u32, edit grown: List<u32>) {
  proved require root < @labels.size, grown.size <= @reaches().sum()
  claim never panics
  claim terminates
  claim @labels == old @labels
  claim every spot, reach in (old self).reaches() {
    @reaches()[spot] == reach + Int(@labels[spot] == root and reach < whole_edge)
  }

  claim (old grown).is_prefix_of(grown)
  claim every i in old grown.size..grown.size {
    grown[i] < @labels.size and @labels[grown[i]] == root
  }

  claim every spot, reach in (old self).reaches() {
    @reaches()[spot] == reach or any each in grown { each == spot }
  }

  claim every spot, reach in (old self).reaches() {
    if @labels[spot] == root and reach < whole_edge { grown.size > old grown.size }
  }

  claim grown.size - old grown.size == @reaches().sum() - (old self).reaches().sum()

  spec before = @nodes
  spec all = @lists[root]
  spec var done = 0
  spec var kept: List<Int> = []
  var spot = replace(edit @nodes[root].first, end)
  while spot != end {
    invariant 0 <= done <= all.size
      and spot == item_or_end(all, done)
      and @nodes.size == before.size

    invariant every other, node in @nodes {
      if all[..done].has(other) {
        node.reach == before[other].reach + 1
      } else {
        node.reach == before[other].reach and node.next == before[other].next
      }
    }

    invariant is_linked(@nodes, root, kept)
    invariant every other in kept { all[..done].has(other) and @nodes[other].reach < whole_edge }
    invariant every i in 0..done {
      if @nodes[all[i]].reach < whole_edge { kept.has(all[i]) }
    }

    invariant grown.size == old grown.size + done and (old grown).is_prefix_of(grown)
    invariant every i in 0..done { grown[old grown.size + i] == all[i] }
    invariant @nodes.sum(node => Int(node.reach)) == before.sum(node => Int(node.reach)) + done
    decreases all.size - done

    prove not all[..done].has(spot) and not kept.has(spot)
    grown.push(spot)
    @nodes[spot].reach += 1
    next = replace(edit @nodes[spot].next, end)
    if @nodes[spot].reach < whole_edge {
      append(edit @nodes, root, spot, spot)
      spec kept = kept + [Int(spot)]
    }

    spot = next
    spec done += 1
  }

  prove done == all.size
  @lists = proof_only(@lists.with_item_at(root, kept))
}
