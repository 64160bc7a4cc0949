// Returns the edges that go east from these spots, in a garden of side 5.
fn eastward(spots: [Int]) -> Tunnels {
  var tunnels = Tunnels.new(Torus { side: 5 })
  for spot in spots { tunnels.flip(tunnels.torus.edge(spot, :east)) }
  tunnels
}

fn score(moles: [Int], repair: [Int]) -> (Int, Int) {
  outcome = Outcome(eastward(moles), eastward(repair))
  (outcome.player_points(), outcome.decoder_points())
}

test "equal repairs get equal points" { expect score([0, 1], [0, 1]) == (3, 3) }

test "the long way around loses to the decoder's short one" {
  expect score([0, 1], [2, 3, 4]) == (0, 4)
}

test "a short repair gets nothing if it circles the world" {
  expect score([0, 1, 2], [0, 1, 2]) == (3, 0)
  expect score([0, 1, 2], [3, 4]) == (0, 0)
}

test "a repair that leaves a hill gets nothing" { expect score([0, 1], [0]) == (0, 3) }
