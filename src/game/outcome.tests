import ../gardens { eastward, outcome_of }

fn score(moles: [Int], repair: [Int]) -> (Int, Int) {
  outcome = outcome_of(eastward(moles), eastward(repair))
  (outcome.player_points(), outcome.decoder_points())
}

test "equal repairs get equal points" { expect score([0, 1], [0, 1]) == (3, 3) }

test "the long way around loses to the decoder's short one" {
  expect score([0, 1], [2, 3, 4]) == (0, 4)
}

test "a short repair gets nothing if it circles the world" {
  expect score([0, 1, 2], [0, 1, 2]) == (3, 0)
  expect score([0, 1, 2], [3, 4]) == (0, 0)
}

test "a repair that leaves a hill gets nothing" { expect score([0, 1], [0]) == (0, 3) }

fn lesson(moles: [Int], repair: [Int]) -> Lesson {
  outcome_of(eastward(moles), eastward(repair)).lesson()
}

// Spots 5 to 9 are the second row, so their edges are a loop around the world.
test lesson {
  [0, 1], [0, 1]                      => :perfect
  [2, 3, 4], [0, 1]                   => :lost_with_fewest_flips
  [0, 1], [2, 3, 4, 5, 6, 7, 8, 9]    => :safe_but_longer
  [2, 3, 4], [2, 3, 4]                => :lucky
  [0, 1], [2, 3, 4]                   => :avoidable
  [2, 3, 4], [2, 3, 4, 5, 6, 7, 8, 9] => :shortest_loses_too
}

test "with the fewest flips, it doesn't matter how an equally short repair fares" {
  torus = Torus { side: 4 }
  var near = Tunnels.new(torus), far = Tunnels.new(torus)
  for spot in [0, 1] {
    near.flip(torus.edge(spot, :east))
    far.flip(torus.edge(spot + 2, :east))
  }

  (moles, other) = each((near, far), (far, near))
  expect outcome_of(moles, moles).lesson() == :perfect
  expect outcome_of(moles, other).lesson() == :lost_with_fewest_flips
}
