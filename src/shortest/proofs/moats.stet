// Why every repair has at least half as many flips as there are moats.
part of moats

spec fn is_odd(repair: Tunnels, inside: [Spot]) -> Bool {
  inside.count(spot => is_hill(repair, spot)) % 2 == 1
}

spec fn is_hill(repair: Tunnels, spot: Spot) -> Bool {
  spot < repair.torus.spot_count() and repair.has_hill(spot)
}

spec fn is_dug(repair: Tunnels, edge: Int) -> Bool {
  0 <= edge < repair.dug.size and repair.dug[edge]
}

spec fn edges_at(torus: Torus, spots: [Spot]) -> [Edge] {
  spot = spots.last() else return []
  before = edges_at(torus, spots[..spots.size - 1])
  if spot >= torus.spot_count() { return before }
  before + [
    torus.edge(spot, :east),
    torus.edge(spot, :south),
    torus.edge(spot, :west),
    torus.edge(spot, :north),
  ]
}

spec fn is_listed_oddly(edges: [Edge], edge: Int) -> Bool {
  edges.count(each => each == edge) % 2 == 1
}

spec fn moats_crossed(torus: Torus, moats: [List<Spot>], edge: Int) -> Int {
  moats.count(inside => is_listed_oddly(edges_at(torus, inside), edge))
}

// Counts the edges of a repair that are in a list an odd number of times.
spec fn odd_flips(repair: Tunnels, edges: [Edge]) -> Int {
  range_list(0, repair.dug.size)
    .count(edge => is_dug(repair, edge) and is_listed_oddly(edges, edge))
}

// Counts each time that an edge of a repair crosses a moat.
spec fn all_crossings(repair: Tunnels, moats: [List<Spot>], edges: Int) -> Int {
  range_list(0, edges)
    .sum(edge => if is_dug(repair, edge) { moats_crossed(repair.torus, moats, edge) } else { 0 })
}

proof fn hills_are_odd_ends(repair: Tunnels, inside: [Spot]) {
  claim edges_at(repair.torus, inside).count(edge => is_dug(repair, edge)) % 2
    == inside.count(spot => is_hill(repair, spot)) % 2

  if inside.size > 0 { hills_are_odd_ends(repair, inside[..inside.size - 1]) }
}

proof fn repeats_cancel(repair: Tunnels, edges: [Edge]) {
  claim odd_flips(repair, edges) % 2 == edges.count(edge => is_dug(repair, edge)) % 2

  if edges.last() is some(last) {
    before = edges[..edges.size - 1]
    repeats_cancel(repair, before)
    prove every edge in 0..repair.dug.size {
      is_listed_oddly(edges, edge) == (is_listed_oddly(before, edge) != (edge == last))
    }

    if last < repair.dug.size {
      count_differs_at(
        range_list(0, repair.dug.size),
        last,
        edge => is_dug(repair, edge) and is_listed_oddly(edges, edge),
        edge => is_dug(repair, edge) and is_listed_oddly(before, edge),
      )
    }
  }
}

proof fn a_moat_adds_its_crossings(
  repair: Tunnels,
  moats: [List<Spot>],
  inside: List<Spot>,
  edges: Int,
) {
  claim all_crossings(repair, moats + [inside], edges)
    == all_crossings(repair, moats, edges) + range_list(0, edges)
      .count(edge => is_dug(repair, edge) and is_listed_oddly(edges_at(repair.torus, inside), edge))

  if edges > 0 { a_moat_adds_its_crossings(repair, moats, inside, edges - 1) }
}

proof fn every_odd_moat_is_crossed(repair: Tunnels, moats: [List<Spot>]) {
  require every inside in moats { is_odd(repair, inside) }
  claim all_crossings(repair, moats, repair.dug.size) >= moats.size

  if moats.last() is some(inside) {
    before = moats[..moats.size - 1]
    every_odd_moat_is_crossed(repair, before)
    hills_are_odd_ends(repair, inside)
    repeats_cancel(repair, edges_at(repair.torus, inside))
    a_moat_adds_its_crossings(repair, before, inside, repair.dug.size)
  }
}

proof fn a_flip_crosses_at_most_two(repair: Tunnels, moats: [List<Spot>], edges: Int) {
  require 0 <= edges <= repair.dug.size
  require every edge in 0..edges { moats_crossed(repair.torus, moats, edge) <= 2 }
  claim all_crossings(repair, moats, edges) <= 2 * repair.dug[..edges].count_of(true)

  if edges > 0 { a_flip_crosses_at_most_two(repair, moats, edges - 1) }
}

proof fn repairs_have_half_as_many_flips(repair: Tunnels, other: Tunnels, moats: [List<Spot>]) {
  require have_the_same_hills(other, repair), every inside in moats { is_odd(repair, inside) }
  require every edge in 0..repair.dug.size { moats_crossed(repair.torus, moats, edge) <= 2 }
  claim moats.size <= 2 * other.dug.count_of(true)

  // There's at least one crossing for each moat.
  every_odd_moat_is_crossed(other, moats)

  // And there are at most two for each flip.
  a_flip_crosses_at_most_two(other, moats, other.dug.size)
}
