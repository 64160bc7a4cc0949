import ../gardens { eastward }

const garden = Torus { side: 5 }

// A spot of the first row, and its four neighbors.
fn cross(spot: Spot) -> List<Spot> { [spot] + Direction.all.map(way => garden.step(spot, way)) }

test "two moats for each flip show a repair to be a shortest" {
  expect show_to_be_shortest([], eastward([]))
  expect show_to_be_shortest([[0], [1]], eastward([0]))
  expect show_to_be_shortest([[0], [0], [2], [2]], eastward([0, 1]))
  expect show_to_be_shortest([[0], [0], cross(0), [2]], eastward([0, 1]))
}

test "no moats show the long way around to be a shortest repair" {
  moats: List<List<Spot>> = match each(0..5) {
    0 => [[0], [0], [2], [2]]                      // Too few.
    1 => [[0], [0], [0], [2], [2], [2]]            // Three on an edge.
    2 => [[0], [0], [2], [2], cross(0), cross(0)]  // They overlap.
    3 => [[0], [0], [2], [2], [13], [13]]          // Some have no hill.
    else => [[0], [0], [2], [2], [25], [25]]       // Some are off the garden.
  }

  expect not show_to_be_shortest(moats, eastward([2, 3, 4]))
}
