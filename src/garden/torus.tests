test "the corners are neighbors" {
  torus = Torus { side: 4 }
  expect Direction.all.map(direction => torus.step(0, direction)) == [1, 4, 3, 12]
  expect Direction.all.map(direction => torus.step(15, direction)) == [12, 3, 14, 11]
  expect torus.spot_at(-1, 4) == 3
}

test "each edge has two ends" {
  torus = Torus { side: each(3..=6) }
  var ends = List.filled(torus.edge_count(), 0)
  for spot in 0..torus.spot_count() {
    for direction in Direction.all { ends[torus.edge(spot, direction)] += 1 }
  }

  expect ends.all(count => count == 2)
}
