// Each spot's neighbors as a table, so that a step needs no division.
import ../garden/torus { Direction, Torus }

pub type Neighbors { pub readonly torus: Torus, by_spot: List<[u32; 4]> }
  claim @by_spot.size == @torus.spot_count()
  claim every spot, row in @by_spot {
    every way: Direction { row[Int(way)] == @torus.step(spot, way) }
  }

pub fn Neighbors.new(torus: Torus) -> Neighbors {
  claim result.torus == torus

  Neighbors {
    torus,
    by_spot: List.filled_by(torus.spot_count(), spot => neighbors_of(torus, spot)),
  }
}

fn neighbors_of(torus: Torus, spot: Int) -> [u32; 4] {
  require 0 <= spot < torus.spot_count()
  claim every way: Direction { result[Int(way)] == torus.step(spot, way) }

  [
    u32(torus.step(spot, :east)),
    u32(torus.step(spot, :south)),
    u32(torus.step(spot, :west)),
    u32(torus.step(spot, :north)),
  ]
}

pub inline fn Neighbors.of(self, spot: u32, way: Direction) -> u32 {
  proved require spot < @torus.spot_count()
  claim never panics
  claim result == @torus.beside(spot, way)

  @by_spot[spot][Int(way)]
}
