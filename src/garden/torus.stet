// The shape of a garden: a square grid that wraps both ways. Spots are numbered row by row from the
// north-west corner. Each owns two edges, the one to its east and the one to its south.

// On a smaller grid, two edges would join the same pair of spots.
pub const min_side = 3
pub const max_side = 1024
pub const max_spots = max_side * max_side

pub type Side = Int where min_side <= it <= max_side
pub type Spot = Int where 0 <= it < max_spots
pub type SpotCount = Int where 0 <= it <= max_spots
pub type Edge = Int where 0 <= it < 2 * max_spots

pub table Direction | dx: Int | dy: Int | opposite: Direction {
  east              | 1       | 0       | :west
  south             | 0       | 1       | :north
  west              | -1      | 0       | :east
  north             | 0       | -1      | :south
}

pub data Torus { side: Side }

pub fn Torus.spot_count(self) -> Int { @side * @side }
pub fn Torus.edge_count(self) -> Int { 2 * @spot_count() }

pub fn Torus.column(self, spot: Spot) -> Int { spot % @side }
pub fn Torus.row(self, spot: Spot) -> Int { spot / @side }

// A column or a row that's off the grid wraps around.
pub fn Torus.spot_at(self, column: Int, row: Int) -> Spot {
  claim result < @spot_count()
  claim @column(result) == column.floor_mod(@side) and @row(result) == row.floor_mod(@side)

  row.floor_mod(@side) * @side + column.floor_mod(@side)
}

// Returns the neighbor in that direction.
pub fn Torus.step(self, spot: Spot, direction: Direction) -> Spot {
  require spot < @spot_count()
  claim result < @spot_count()
  claim @column(result) == (@column(spot) + direction.dx).floor_mod(@side)
  claim @row(result) == (@row(spot) + direction.dy).floor_mod(@side)

  match direction {
    :east => if @column(spot) == @side - 1 { spot + 1 - @side } else { spot + 1 }
    :west => if @column(spot) == 0 { spot + @side - 1 } else { spot - 1 }
    :south => if spot + @side < @spot_count() { spot + @side } else { spot + @side - @spot_count() }
    :north => if spot < @side { spot + @spot_count() - @side } else { spot - @side }
  }
}

pub fn east_edge(spot: Spot) -> Edge { 2 * spot }
pub fn south_edge(spot: Spot) -> Edge { 2 * spot + 1 }

// Returns the edge between a spot and its neighbor in that direction.
pub fn Torus.edge(self, spot: Spot, direction: Direction) -> Edge {
  require spot < @spot_count()
  claim result < @edge_count()

  match direction {
    :east => east_edge(spot)
    :south => south_edge(spot)
    :west => east_edge(@step(spot, :west))
    :north => south_edge(@step(spot, :north))
  }
}

// A list of hills is in order, and has an even number of them, since every tunnel has two ends.
pub fn Torus.can_have_hills(self, hills: [Spot]) -> Bool {
  hills.size % 2 == 0
    and (every i in 1..hills.size { hills[i - 1] < hills[i] })
    and hills.all(hill => hill < @spot_count())
}

// A step can be taken back, and the way back is along the same edge.
pub proof fn steps_go_both_ways(torus: Torus, spot: Spot, direction: Direction) {
  require spot < torus.spot_count()
  claim torus.step(torus.step(spot, direction), direction.opposite) == spot
  claim torus.edge(torus.step(spot, direction), direction.opposite) == torus.edge(spot, direction)
}

// A step, for proofs that only need to know that it can be taken back.
pub spec fn Torus.beside(self, spot: Int, way: Direction) -> Int {
  opaque

  claim if 0 <= spot < @spot_count() { 0 <= result < @spot_count() and result != spot }

  if 0 <= spot < @spot_count() { @step(spot, way) } else { 0 }
}

pub proof fn beside_goes_both_ways(torus: Torus, spot: Int, way: Direction) {
  require 0 <= spot < torus.spot_count()

  about torus.beside(spot, way)
  claim torus.beside(torus.beside(spot, way), way.opposite) == spot

  steps_go_both_ways(torus, spot, way)
}
