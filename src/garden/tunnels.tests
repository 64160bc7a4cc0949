// Digs from a spot along a route of the letters e, s, w and n.
fn Tunnels.dig(edit self, from: Spot, route: Str) {
  var spot = from
  for letter in route.bytes {
    direction = Direction.all["eswn".find(letter) else panic("that isn't a direction")]
    @flip(@torus.edge(spot, direction))
    spot = @torus.step(spot, direction)
  }
}

fn dug_along(route: Str) -> Tunnels {
  var tunnels = Tunnels.new(Torus { side: 4 })
  tunnels.dig(0, route)
  tunnels
}

test "a tunnel shows only its ends" {
  expect dug_along("ees").hills() == [0, 6]
  expect dug_along("wn").hills() == [0, 15]
  expect dug_along("ew").size() == 0
}

test "a hill stands where one or three tunnels meet, and not where two or four do" {
  var tunnels = dug_along("")
  for count, route in ["e", "s", "w", "n"] {
    tunnels.dig(5, route)
    expect tunnels.has_hill(5) == (count % 2 == 0)
  }
}

fn verdict_on(route: Str) -> Verdict { dug_along(route).verdict() }

test verdict_on {
  ""           => :safe
  "e"          => :hills_left
  "eswn"       => :safe
  "wnes"       => :safe  // This ring crosses each seam twice.
  "eeee"       => :loop_east_west
  "nnnn"       => :loop_north_south
  "eseseses"   => :loop_both_ways
  "eeeeseeeen" => :safe  // Two laps cancel.
  "eeeese"     => :hills_left
}

// This knows nothing of seams. It counts how far a walk has gone, as if the world were flat.
test "a closed walk loses if it goes around the world an odd number of times" (
  start: u8,
  walk: List<Direction>,
) {
  side = each(3, 4, 7)
  var tunnels = Tunnels.new(Torus { side }), route = "", x = 0, y = 0
  for direction in walk {
    route.push(direction.name[0])
    (x, y) = (x + direction.dx, y + direction.dy)
  }

  route += "w".repeat(x.floor_mod(side)) + "n".repeat(y.floor_mod(side))
  tunnels.dig(Int(start) % (side * side), route)
  expected: Verdict = match (x.floor_div(side).floor_mod(2), y.floor_div(side).floor_mod(2)) {
    (0, 0) => :safe
    (1, 0) => :loop_east_west
    (0, 1) => :loop_north_south
    else => :loop_both_ways
  }

  expect tunnels.verdict() == expected
}

test "the moles dig their share of the edges" {
  var tunnels = Tunnels.new(Torus { side: 50 }), rng = random.new(1)
  tunnels.dig_at_random(edit rng, 100)
  expect tunnels.size() == 5000
  tunnels.dig_at_random(edit rng, 10)
  expect 450 < tunnels.size() < 550
  tunnels.dig_at_random(edit rng, 0)
  expect tunnels.size() == 0
}

test "a loss is blamed on the loop around the world, and not on a harmless ring" {
  var tunnels = dug_along("eeee")
  tunnels.dig(5, "eswn")
  expect tunnels.world_loops() == dug_along("eeee")

  tunnels.dig(12, "wwww")
  expect tunnels.world_loops().size() == 0
}

test "a ring that touches the loop is blamed with it" {
  var tunnels = dug_along("eseeen")
  tunnels.dig(1, "enws")
  expect tunnels.verdict() == :loop_east_west and tunnels.world_loops() == tunnels
}
