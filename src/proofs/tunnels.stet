// Why a garden has an even number of hills.
part of tunnels

// Whether a spot would have a hill if only the first edges could be dug.
spec fn is_odd_so_far(tunnels: Tunnels, spot: Int, edges: Int) -> Bool {
  opaque

  0 <= spot < tunnels.torus.spot_count()
    and Direction.all.count(
      way => tunnels.torus.edge(spot, way) < edges and tunnels.leaves(spot, way)
    ) % 2 == 1
}

proof fn an_edge_has_two_ends(tunnels: Tunnels, edge: Int, spot: Int) {
  require 0 <= edge < tunnels.dug.size, 0 <= spot < tunnels.torus.spot_count()

  spec far_end = tunnels.torus.beside(edge / 2, if edge % 2 == 0 { :east } else { :south })
  claim (is_odd_so_far(tunnels, spot, edge + 1) != is_odd_so_far(tunnels, spot, edge))
    == (tunnels.dug[edge] and (spot == edge / 2 or spot == far_end))

  torus = tunnels.torus
  prove torus.edge(spot, :west) == 2 * torus.beside(spot, :west)
  prove torus.edge(spot, :north) == 2 * torus.beside(spot, :north) + 1
  prove (torus.beside(spot, :west) == edge / 2) == (torus.beside(edge / 2, :east) == spot)
  prove (torus.beside(spot, :north) == edge / 2) == (torus.beside(edge / 2, :south) == spot)
  unfold is_odd_so_far(tunnels, spot, edge)
  unfold is_odd_so_far(tunnels, spot, edge + 1)
}

proof fn hills_come_in_pairs(tunnels: Tunnels, edges: Int) {
  require 0 <= edges <= tunnels.dug.size

  spec spots = tunnels.torus.spot_count()

  decreases edges

  claim range_list(0, spots).count(spot => is_odd_so_far(tunnels, spot, edges)) % 2 == 0

  if edges == 0 {
    prove every spot in 0..spots { not is_odd_so_far(tunnels, spot, 0) }
  } else {
    edge = edges - 1
    far_end = tunnels.torus.beside(edge / 2, if edge % 2 == 0 { :east } else { :south })
    hills_come_in_pairs(tunnels, edge)
    prove every spot in 0..spots {
      (is_odd_so_far(tunnels, spot, edges) != is_odd_so_far(tunnels, spot, edge))
        == (tunnels.dug[edge] and (spot == edge / 2 or spot == far_end))
    } by {
      an_edge_has_two_ends(tunnels, edge, spot)
    }

    count_differs_at_two(
      spots,
      edge / 2,
      far_end,
      spot => is_odd_so_far(tunnels, spot, edge),
      spot => is_odd_so_far(tunnels, spot, edges),
    )
  }
}
