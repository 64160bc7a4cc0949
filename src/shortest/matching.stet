// Pairs up as many of a graph's nodes as can be, by Edmonds's blossom algorithm (1965).
//
// From each node that has no mate, it grows a tree whose paths take turns between a link that's in
// the matching and one that isn't. If that reaches another node with no mate, swapping the links
// on the way pairs both. A cycle of odd length is a blossom, and is treated as one node.
//
// std's graph.Network has a maximum matching too, but doesn't say what kept it from being perfect.

// A node is `spare` if some largest matching leaves it out, and `scarce` if it isn't but is linked
// to one that is. While a tree grows, they're its nodes at even and at odd depths.
pub type Role = settled | spare | scarce

type Node {
  mate: Size? = none,
  role: Role = :settled,
  base: Size,  // Leads to the node of its blossom that's nearest to the tree's root.
  parent: Size = 0,  // The next node on the way to the root, for a path that comes from its mate.
  last_walk: Size = 0,  // The last walk toward the root that passed it.
}

pub type Matching {
  nodes: List<Node>,
  tree: List<Size> = [],   // The nodes of the tree that's growing.
  queue: List<Size> = [],  // Those that are spare, in the order that they became so.
  walks: Size = 0,
}

pub fn Matching.new(node_count: Size, links: [(Size, Size)]) -> Matching {
  graph = Graph(node_count, links)
  var matching = Matching { nodes: List.filled_by(node_count, base => Node { base }) }
  for root in 0..node_count {
    if matching.mate(root) is none { matching.grow_tree(graph, root) }
  }

  matching
}

pub fn Matching.mate(self, node: Size) -> Size? { @nodes[node].mate }
pub fn Matching.role(self, node: Size) -> Role { @nodes[node].role }

// Spare nodes that are linked have the same base, which is one of them. Any other node is its own.
pub fn Matching.base(edit self, node: Size) -> Size {
  var at = node
  while @nodes[at].base != at {
    @nodes[at].base = @nodes[@nodes[at].base].base
    at = @nodes[at].base
  }

  at
}

// A tree that finds no mate for its root is left standing. No later path can pass through it.
fn Matching.grow_tree(edit self, graph: Graph, root: Size) {
  @tree.clear()
  @queue.clear()
  @add_to_tree(root, :spare)
  var done = 0
  while @queue.get(done) is some(node) {
    done += 1
    for other in graph.neighbors(node) {
      match @role(other) {
        :scarce => {}
        :spare => if @base(node) != @base(other) { @make_blossom(node, other) }
        :settled => {
          @nodes[other].parent = node
          mate = @mate(other) else return @swap_path(other)
          @add_to_tree(other, :scarce)
          @add_to_tree(mate, :spare)
        }
      }
    }
  }
}

fn Matching.add_to_tree(edit self, node: Size, role: Role) {
  @nodes[node].role = role
  @tree.push(node)
  if role == :spare { @queue.push(node) }
}

// Swaps the links between a node that has no mate and the root, and takes the tree down.
fn Matching.swap_path(edit self, end: Size) {
  var next: Size? = end
  while next is some(node) {
    parent = @nodes[node].parent
    next = @mate(parent)
    @nodes[node].mate = parent
    @nodes[parent].mate = node
  }

  for node in @tree { (@nodes[node].role, @nodes[node].base) = (:settled, node) }
}

// A link between two spare nodes of the tree closes a cycle of odd length.
fn Matching.make_blossom(edit self, a: Size, b: Size) {
  base = @fork(a, b)
  @fold_branch(a, b, base)
  @fold_branch(b, a, base)
}

// Returns the base at which two spare nodes' paths to the root meet. It walks up them in turn.
fn Matching.fork(edit self, a: Size, b: Size) -> Size {
  @walks += 1
  var walker: Size? = a, waiter: Size? = b
  loop {
    if walker is some(node) {
      base = @base(node)
      if @nodes[base].last_walk == @walks { return base }
      @nodes[base].last_walk = @walks
      walker = @mate(base).map(mate => @nodes[mate].parent)
    }

    swap(edit walker, edit waiter)
  }
}

// Puts the nodes from `tip` up to `base` in its blossom. Each can now reach the root the other way
// around the cycle too, by the link from `tip` to `across`.
fn Matching.fold_branch(edit self, tip: Size, across: Size, base: Size) {
  var node = tip, previous = across
  while @base(node) != base {
    mate = @mate(node) else panic("only a tree's root has no mate")
    @nodes[node].parent = previous
    if @role(mate) == :scarce { @add_to_tree(mate, :spare) }
    for member in [node, mate] {
      if @nodes[member].base == member { @nodes[member].base = base }
    }

    (node, previous) = (@nodes[mate].parent, mate)
  }
}

// Each node's neighbors are in `ends`, from its start up to the next node's.
type Graph { starts: List<Size>, ends: List<Size> }

fn Graph.new(node_count: Size, links: [(Size, Size)]) -> Graph {
  var starts = List.filled(node_count + 1, Size(0)), ends = List.filled(2 * links.size, Size(0))
  for (a, b) in links {
    starts[a] += 1
    starts[b] += 1
  }

  // Each start begins at the end of its node's share, and moves back as that's filled.
  for node in 0..node_count { starts[node + 1] += starts[node] }
  for (a, b) in links {
    for (from, to) in [(a, b), (b, a)] {
      starts[from] -= 1
      ends[starts[from]] = to
    }
  }

  Graph { starts, ends }
}

fn Graph.neighbors(self, node: Size) -> [Size] { @ends[@starts[node]..@starts[node + 1]] }
