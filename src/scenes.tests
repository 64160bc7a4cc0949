import ./outcome { Outcome }
import ./torus { Direction, Spot, Torus }

const small = Torus { side: 4 }
const whole = Window { torus: small, corner: 0, columns: 4, rows: 4 }

fn edges(list: [(Spot, Direction)]) -> Tunnels {
  var tunnels = Tunnels.new(small)
  for (spot, way) in list { tunnels.flip(small.edge(spot, way)) }
  tunnels
}

fn board_with_path() -> Board {
  var board = Board(small, [4, 14])
  board.toggle_spade()
  board.walk(:west)
  board.walk(:south)
  board
}

test "a path that crosses the seam shows on both sides" {
  expect digging(whole, board_with_path()).text().trim_end() == """
    ┼───────────────┼
    │ ·   ·   ·   · │
    │               │
    ━━╸   ·   ·   ┏━━
    │             ┃ │
    │ ·   ·   ·  «▲»│
    │               │
    │ ·   ·   ▲   · │
    ┼───────────────┼
    """
}

test "the seams move with the garden when it's turned" {
  expect digging(Window { ..whole, corner: 6 }, board_with_path()).text().trim_end() == """
            │
      ·   ┏━━━╸   ·
          ┃ │
      ·  «▲»│ ·   ·
            │
      ▲   · │ ·   ·
    ────────┼────────
      ·   · │ ·   ·
            │
    """
}

test "a garden that doesn't fit is shown around the focus" {
  large = Torus { side: 20 }
  window = Window.fit(large, 0, large.spot_at(10, 0), 100, 11)
  expect window == Window { torus: large, corner: large.spot_at(0, -2), columns: 20, rows: 5 }
}

test "the review tells filled tunnels, harmless rings and a loop around the world apart" {
  moles = edges([(0, :east), (1, :east), (8, :east), (8, :south), (11, :south)])
  repair = edges([(2, :east), (3, :east), (12, :east), (9, :south), (11, :south)])
  expect revealed(whole, moles, Outcome(moles, repair).player).text().trim_end() == """
    ┼───────────────┼
    ██▲███████▲██████
    │               │
    │ ·   ·   ·   · │
    │               │
    │ ╔═══▲   ·   ▲ │
    │ ║   ┃       ╎ │
    │ ▲━━━┛   ·   ▲ │
    ┼───────────────┼
    """
}

test "clusters are drawn to the half edge" {
  hills: List<Spot> = [5, 7]
  expect decoding(whole, film.record(small, hills)[1], hills).text().trim_end() == """
    ┼───────────────┼
    │ ·   ·   ·   · │
    │     ▄       ▄ │
    │ · ▐█▲█▌ · ▐█▲█▌
    │     ▀       ▀ │
    │ ·   ·   ·   · │
    │               │
    │ ·   ·   ·   · │
    ┼───────────────┼
    """
}
