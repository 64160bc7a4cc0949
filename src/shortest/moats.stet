// A proved test that no repair of the same hills is shorter than a given one.
//
// A moat goes around some spots. If they have an odd number of hills, every repair has to cross it.
// So if no edge crosses more than two such moats, every repair has at least half as many flips as
// there are moats.
part proofs/moats

import ../garden/torus { Direction, Edge, Spot, Torus }
import ../garden/tunnels { Tunnels }

pub spec fn is_shortest(repair: Tunnels) -> Bool {
  every other: Tunnels {
    if have_the_same_hills(other, repair) { repair.dug.count_of(true) <= other.dug.count_of(true) }
  }
}

pub spec fn have_the_same_hills(a: Tunnels, b: Tunnels) -> Bool {
  a.torus == b.torus
    and every spot in 0..a.torus.spot_count() { a.has_hill(spot) == b.has_hill(spot) }
}

// Each moat is given as the spots inside it. They may be any spots at all.
pub fn show_to_be_shortest(moats: [List<Spot>], repair: Tunnels) -> Bool {
  claim if result { is_shortest(repair) }

  torus = repair.torus
  var crossings = List.filled(torus.edge_count(), 0), marks = List.filled(torus.edge_count(), false)
  for done, inside in moats {
    invariant marks.size == torus.edge_count() and crossings.size == marks.size
    invariant every is_marked in marks { not is_marked }
    invariant every moat in moats[..done] { is_odd(repair, moat) }
    invariant every edge, count in crossings { count == moats_crossed(torus, moats[..done], edge) }

    if inside.any(spot => spot >= torus.spot_count()) { return false }
    if inside.count(spot => repair.has_hill(spot)) % 2 == 0 { return false }
    prove is_odd(repair, inside)
    count_odd_ones(edges_around(torus, inside), edit marks, edit crossings)
    prove moats[..done + 1] == moats[..done] + [inside]
  }

  if crossings.any(count => count > 2) or moats.size < 2 * repair.size() { return false }
  prove every other: Tunnels {
    if have_the_same_hills(other, repair) { repair.dug.count_of(true) <= other.dug.count_of(true) }
  } by {
    repairs_have_half_as_many_flips(repair, other, moats)
  }

  true
}

// An edge between two of the spots is listed twice, and one that crosses their moat just once.
fn edges_around(torus: Torus, spots: [Spot]) -> List<Edge> {
  claim result == edges_at(torus, spots)

  var edges = List<Edge>()
  edges.reserve(4 * spots.size)
  for spot in spots {
    edges.extend([
      torus.edge(spot, :east),
      torus.edge(spot, :south),
      torus.edge(spot, :west),
      torus.edge(spot, :north),
    ])
  }

  edges
}

// Adds one to the count of each edge that's listed an odd number of times. `marks` is room to work.
fn count_odd_ones(edges: [Edge], edit marks: [Bool], edit counts: [Int]) {
  proved require marks.size == counts.size, every is_marked in marks { not is_marked }
  claim every is_marked in marks { not is_marked }
  claim every edge, count in counts {
    count == (old counts)[edge] + edges.count(each => each == edge) % 2
  }

  for done, listed in edges {
    invariant every edge, is_marked in marks {
      Int(is_marked) == edges[..done].count(each => each == edge) % 2
    }

    marks[listed] = not marks[listed]
  }

  for listed in edges {
    invariant every edge, is_marked in marks {
      counts[edge] + Int(is_marked) == (old counts)[edge] + edges.count(each => each == edge) % 2
    }

    counts[listed] += Int(marks[listed])
    marks[listed] = false
  }
}

pub proof fn shortest_repairs_are_as_long(shortest: Tunnels, other: Tunnels) {
  require is_shortest(shortest), have_the_same_hills(other, shortest)
  claim shortest.dug.count_of(true) <= other.dug.count_of(true)
  claim is_shortest(other) == (other.dug.count_of(true) == shortest.dug.count_of(true))
}
