import ../garden/torus { Direction, Spot, Torus }
import ../garden/tunnels { Percent }
import ../gardens { outcome_of, plain_garden }

const small = Torus { side: 4 }
const whole = Window { torus: small, corner: 0, columns: 4, rows: 4 }

fn edges(list: [(Spot, Direction)]) -> Tunnels {
  var tunnels = Tunnels.new(small)
  for (spot, way) in list { tunnels.flip(small.edge(spot, way)) }
  tunnels
}

fn board_with_path() -> Board {
  var board = Board(small, [4, 14])
  board.toggle_spade()
  board.walk(:west)
  board.walk(:south)
  board
}

test "a path that crosses the seam shows on both sides" {
  expect digging(whole, board_with_path()).text().trim_end() == """
    ┼───────────────┼
    │ ·   ·   ·   · │
    │               │
    ━━╸   ·   ·   ┏━━
    │             ┃ │
    │ ·   ·   ·  «▲»│
    │               │
    │ ·   ·   ▲   · │
    ┼───────────────┼
    """
}

test "the seams move with the garden when it's turned" {
  expect digging(Window { ..whole, corner: 6 }, board_with_path()).text().trim_end() == """
            │
      ·   ┏━━━╸   ·
          ┃ │
      ·  «▲»│ ·   ·
            │
      ▲   · │ ·   ·
    ────────┼────────
      ·   · │ ·   ·
            │
    """
}

test "a garden that doesn't fit is shown around the focus" {
  large = Torus { side: 20 }
  window = Window.fit(large, 0, large.spot_at(10, 0), 100, 11)
  expect window == Window { torus: large, corner: large.spot_at(0, -2), columns: 20, rows: 5 }
}

test "the review tells filled tunnels, harmless rings and a loop around the world apart" {
  moles = edges([(0, :east), (1, :east), (8, :east), (8, :south), (11, :south)])
  repair = edges([(2, :east), (3, :east), (12, :east), (9, :south), (11, :south)])
  expect revealed(whole, moles, outcome_of(moles, repair).player).text().trim_end() == """
    ┼───────────────┼
    ██▲███████▲██████
    │               │
    │ ·   ·   ·   · │
    │               │
    │ ╔═══▲   ·   ▲ │
    │ ║   ┃       ╎ │
    │ ▲━━━┛   ·   ▲ │
    ┼───────────────┼
    """
}

test "clusters are drawn to the half edge" {
  hills: List<Spot> = [5, 7]
  expect decoding(whole, film.record(small, hills)[1], hills).text().trim_end() == """
    ┼───────────────┼
    │ ·   ·   ·   · │
    │     ▄       ▄ │
    │ · ▐█▲█▌ · ▐█▲█▌
    │     ▀       ▀ │
    │ ·   ·   ·   · │
    │               │
    │ ·   ·   ·   · │
    ┼───────────────┼
    """
}

test "the edges drawn in red give the verdict, and each group of them loses by itself" (
  moles: Percent,
  seed: u64,
) {
  torus = Torus { side: each(3, 6) }
  tunnels = plain_garden(torus.side, moles / 2, seed, 0)
  attempt = outcome_of(tunnels, Tunnels.new(torus)).decoder
  window = Window { torus, corner: 0, columns: torus.side, rows: torus.side }
  lines = revealed(window, tunnels, attempt).text().lines().map(line => line.char_list())

  var red = Tunnels.new(torus)
  for spot in 0..torus.spot_count() {
    (x, y) = (4 * torus.column(spot) + 2, 2 * torus.row(spot) + 1)
    if lines[y].get(x + 1) == '█' { red.flip(torus.edge(spot, :east)) }
    if lines[y + 1].get(x) == '█' { red.flip(torus.edge(spot, :south)) }
  }

  expect red.verdict() == attempt.verdict
  var losing = Tunnels.new(torus)
  for group in groups_of(attempt.ground) {
    if attempt.verdict != :safe and group.verdict() != :safe { losing.apply(group) }
  }

  expect red == losing
}

// Splits tunnels into those that touch. Each spot gets the lowest name that it's joined to.
fn groups_of(tunnels: Tunnels) -> List<Tunnels> {
  torus = tunnels.torus
  var names = List.filled_by(torus.spot_count(), spot => spot)
  for _ in 0..names.size {
    for spot in 0..names.size {
      for way in Direction.all {
        if tunnels.leaves(spot, way) {
          names[spot] = min(names[spot], names[torus.step(spot, way)])
        }
      }
    }
  }

  var groups = List.filled(names.size, Tunnels.new(torus))
  for edge, is_dug in tunnels.dug {
    if is_dug { groups[names[edge / 2]].flip(edge) }
  }

  groups
}
