// Why a garden has an even number of hills, and why the loops that are blamed give its verdict.
part of tunnels

// Whether a spot would have a hill if only the first edges could be dug.
spec fn is_odd_so_far(tunnels: Tunnels, spot: Int, edges: Int) -> Bool {
  opaque

  0 <= spot < tunnels.torus.spot_count()
    and Direction.all.count(
      way => tunnels.torus.edge(spot, way) < edges and tunnels.leaves(spot, way)
    ) % 2 == 1
}

proof fn an_edge_has_two_ends(tunnels: Tunnels, edge: Int, spot: Int) {
  require 0 <= edge < tunnels.dug.size, 0 <= spot < tunnels.torus.spot_count()

  spec far_end = tunnels.torus.beside(edge / 2, if edge % 2 == 0 { :east } else { :south })
  claim (is_odd_so_far(tunnels, spot, edge + 1) != is_odd_so_far(tunnels, spot, edge))
    == (tunnels.dug[edge] and (spot == edge / 2 or spot == far_end))

  torus = tunnels.torus
  prove torus.edge(spot, :west) == 2 * torus.beside(spot, :west)
  prove torus.edge(spot, :north) == 2 * torus.beside(spot, :north) + 1
  prove (torus.beside(spot, :west) == edge / 2) == (torus.beside(edge / 2, :east) == spot)
  prove (torus.beside(spot, :north) == edge / 2) == (torus.beside(edge / 2, :south) == spot)
  unfold is_odd_so_far(tunnels, spot, edge)
  unfold is_odd_so_far(tunnels, spot, edge + 1)
}

proof fn hills_come_in_pairs(tunnels: Tunnels, edges: Int) {
  require 0 <= edges <= tunnels.dug.size

  spec spots = tunnels.torus.spot_count()

  decreases edges

  claim range_list(0, spots).count(spot => is_odd_so_far(tunnels, spot, edges)) % 2 == 0

  if edges == 0 {
    prove every spot in 0..spots { not is_odd_so_far(tunnels, spot, 0) }
  } else {
    edge = edges - 1
    far_end = tunnels.torus.beside(edge / 2, if edge % 2 == 0 { :east } else { :south })
    hills_come_in_pairs(tunnels, edge)
    prove every spot in 0..spots {
      (is_odd_so_far(tunnels, spot, edges) != is_odd_so_far(tunnels, spot, edge))
        == (tunnels.dug[edge] and (spot == edge / 2 or spot == far_end))
    } by {
      an_edge_has_two_ends(tunnels, edge, spot)
    }

    count_differs_at_two(
      spots,
      edge / 2,
      far_end,
      spot => is_odd_so_far(tunnels, spot, edge),
      spot => is_odd_so_far(tunnels, spot, edges),
    )
  }
}

// Whether a and b together have the hills and the odd seams that `whole` has.
spec fn have_the_effect_of(whole: Tunnels, a: Tunnels, b: Tunnels) -> Bool {
  a.torus == whole.torus
    and b.torus == whole.torus
    and (every spot in 0..whole.torus.spot_count() {
      whole.has_hill(spot) == (a.has_hill(spot) != b.has_hill(spot))
    })
    and east_seam_crossings(whole) % 2 == (east_seam_crossings(a) + east_seam_crossings(b)) % 2
    and south_seam_crossings(whole) % 2 == (south_seam_crossings(a) + south_seam_crossings(b)) % 2
}

proof fn effects_add_up(whole: Tunnels, a: Tunnels, b: Tunnels) {
  require a.torus == whole.torus, b.torus == whole.torus
  require every edge, is_dug in whole.dug { is_dug == (a.dug[edge] != b.dug[edge]) }
  claim have_the_effect_of(whole, a, b)

  side = whole.torus.side
  parities_add_up(
    side,
    row => crosses_east(whole, row),
    row => crosses_east(a, row),
    row => crosses_east(b, row),
  )
  parities_add_up(
    side,
    column => crosses_south(whole, column),
    column => crosses_south(a, column),
    column => crosses_south(b, column),
  )
}

proof fn parities_add_up(size: Int, f: fn(Int) -> Bool, g: fn(Int) -> Bool, h: fn(Int) -> Bool) {
  require every i in 0..size { f(i) == (g(i) != h(i)) }
  claim range_list(0, size).count(f) % 2
    == (range_list(0, size).count(g) + range_list(0, size).count(h)) % 2

  if size > 0 { parities_add_up(size - 1, f, g, h) }
}

proof fn untouched_ground_is_safe(tunnels: Tunnels) {
  require every spot in 0..tunnels.torus.spot_count() { not tunnels.touches(spot) }
  claim every spot in 0..tunnels.torus.spot_count() { not tunnels.has_hill(spot) }
  claim east_seam_crossings(tunnels) == 0 and south_seam_crossings(tunnels) == 0

  prove every row in 0..tunnels.torus.side {
    not tunnels.touches(tunnels.torus.spot_at(-1, row)) and not crosses_east(tunnels, row)
  }

  prove every column in 0..tunnels.torus.side {
    not tunnels.touches(tunnels.torus.spot_at(column, -1)) and not crosses_south(tunnels, column)
  }
}

proof fn no_tunnels_are_safe(tunnels: Tunnels) {
  require every is_dug in tunnels.dug { not is_dug }
  claim every spot in 0..tunnels.torus.spot_count() { not tunnels.has_hill(spot) }
  claim east_seam_crossings(tunnels) == 0 and south_seam_crossings(tunnels) == 0
}
