// Which edges of a garden are dug, where that puts the molehills, and the verdict on the result.
part proofs/tunnels

import random { Rng }
import ./counts { count_differs_at_two }
import ./torus { Direction, Edge, Spot, Torus, east_edge, south_edge }

pub type Percent = Int where 0 <= it <= 100

// A set of edges. It may be what the moles dug, what a repair flips, or what both leave behind.
pub type Tunnels { pub readonly torus: Torus, pub readonly dug: List<Bool> }
  where dug.size == torus.edge_count()

pub type Verdict = hills_left | safe | loop_east_west | loop_north_south | loop_both_ways

pub fn Tunnels.new(torus: Torus) -> Tunnels {
  claim result.torus == torus and not result.dug.has(true)

  Tunnels { torus, dug: List.filled(torus.edge_count(), false) }
}

// Replaces the tunnels with new ones. Each edge is dug with the given chance.
pub fn Tunnels.dig_at_random(edit self, edit rng: Rng, moles: Percent) {
  for edit is_dug in @dug { is_dug = rng.below(100) < moles }
}

pub fn Tunnels.size(self) -> Int { @dug.count(is_dug => is_dug) }

// Digs an edge that's filled, or fills one that's dug.
pub inline fn Tunnels.flip(edit self, edge: Edge) {
  require edge < @dug.size
  claim @torus == old @torus
  claim @dug == (old @dug).with_item_at(edge, not (old @dug)[edge])

  @dug[edge] = not @dug[edge]
}

// Flips every edge of the repair.
pub fn Tunnels.apply(edit self, repair: Tunnels) {
  require repair.torus == @torus
  claim @torus == old @torus
  claim every edge, is_dug in @dug { is_dug == ((old @dug)[edge] != repair.dug[edge]) }
  claim every spot in 0..@torus.spot_count() {
    @has_hill(spot) == ((old self).has_hill(spot) != repair.has_hill(spot))
  }

  for edge, is_flipped in repair.dug { @dug[edge] = @dug[edge] != is_flipped }
}

pub inline fn Tunnels.has_hill(self, spot: Spot) -> Bool {
  require spot < @torus.spot_count()
  claim result == (tunnels_meeting(self, spot) % 2 == 1)

  (@leaves(spot, :east) != @leaves(spot, :west)) != (@leaves(spot, :south) != @leaves(spot, :north))
}

// Returns whether a tunnel leaves the spot in that direction.
pub inline fn Tunnels.leaves(self, spot: Spot, direction: Direction) -> Bool {
  require spot < @torus.spot_count()

  @dug[@torus.edge(spot, direction)]
}

pub fn Tunnels.touches(self, spot: Spot) -> Bool {
  require spot < @torus.spot_count()

  Direction.all.any(way => @leaves(spot, way))
}

// Returns the spots that a tunnel touches, in order.
pub fn Tunnels.spots(self) -> List<Spot> {
  claim every spot in result { spot < @torus.spot_count() and @touches(spot) }
  claim every spot in 0..@torus.spot_count() {
    if @touches(spot) { result.has(spot) }
  }

  claim if result.is_empty() { @verdict() == :safe }

  spots = List.filled_by(@torus.spot_count(), spot => Spot(spot)).filter(spot => @touches(spot))

  proof if spots.is_empty() { untouched_ground_is_safe(self) }
  spots
}

// Returns the spots that have a molehill, in order.
pub fn Tunnels.hills(self) -> List<Spot> {
  claim every spot in result {
    spot < @torus.spot_count() and tunnels_meeting(self, spot) % 2 == 1
  }

  claim every spot in 0..@torus.spot_count() {
    if tunnels_meeting(self, spot) % 2 == 1 { result.has(spot) }
  }

  claim every i in 1..result.size { result[i - 1] < result[i] }
  claim @torus.can_have_hills(result)

  // Hills come at random, so a branch would often be mispredicted. Store each spot, and only move
  // past it if it has a hill.
  var hills = List.filled(@torus.spot_count(), Spot(0)), count = 0
  for spot in 0..@torus.spot_count() {
    invariant hills.size == @torus.spot_count()
      and count == range_list(0, spot).count(each => is_odd_so_far(self, each, @dug.size))
    invariant every i in 0..count { hills[i] < spot and @has_hill(hills[i]) }

    prove @has_hill(spot) == is_odd_so_far(self, spot, @dug.size)
    hills[count] = spot
    count += Int(@has_hill(spot))
  }

  proof hills_come_in_pairs(self, @dug.size)
  hills.truncate(count)
  hills
}

// Judges the tunnels that are left after a repair. In a game this is the only judge, for all
// three repairs.
pub fn Tunnels.verdict(self) -> Verdict {
  claim (result == :hills_left)
    == any spot in 0..@torus.spot_count() { tunnels_meeting(self, spot) % 2 == 1 }
  claim if result != :hills_left {
    (result is :loop_east_west | :loop_both_ways) == (east_seam_crossings(self) % 2 == 1)
      and (result is :loop_north_south | :loop_both_ways) == (south_seam_crossings(self) % 2 == 1)
  }

  for spot in 0..@torus.spot_count() {
    if @has_hill(spot) { return :hills_left }
  }

  last = @torus.side - 1
  var east_west = false, north_south = false
  for i in 0..@torus.side {
    invariant east_west == (range_list(0, i).count(row => crosses_east(self, row)) % 2 == 1)
    invariant north_south
      == (range_list(0, i).count(column => crosses_south(self, column)) % 2 == 1)

    east_west = east_west != @dug[east_edge(i * @torus.side + last)]
    north_south = north_south != @dug[south_edge(last * @torus.side + i)]
  }

  loop_verdict(east_west, north_south)
}

pub table loop_verdict(east_west: Bool, north_south: Bool) -> Verdict {
  false | false => :safe
  true  | false => :loop_east_west
  false | true  => :loop_north_south
  true  | true  => :loop_both_ways
}

// Returns the tunnels that are to blame for a loss, which are the connected groups that would lose
// by themselves. A safe garden has none, even if it has two loops that cancel.
pub fn Tunnels.world_loops(self) -> Tunnels {
  claim result.torus == @torus and result.verdict() == @verdict()
  claim every edge, is_blamed in result.dug {
    if is_blamed { @dug[edge] and @verdict() != :safe }
  }

  var loops = Tunnels.new(@torus)
  proof no_tunnels_are_safe(loops)
  if @verdict() == :safe { return loops }

  var rest = copy self
  for spot in 0..@torus.spot_count() {
    invariant loops.torus == @torus
      and rest.torus == @torus
      and have_the_effect_of(self, loops, rest)
    invariant every edge, is_dug in @dug {
      Int(loops.dug[edge]) + Int(rest.dug[edge]) <= Int(is_dug)
    }

    invariant every edge in 0..2 * spot { not rest.dug[edge] }

    if not Direction.all.any(way => rest.leaves(spot, way)) { continue }
    spec (old_loops, old_rest) = (loops, rest)
    group = rest.remove_group(spot)
    if group.verdict() != :safe { loops.apply(group) }
    proof {
      effects_add_up(old_rest, rest, group)
      if group.verdict() != :safe { effects_add_up(loops, old_loops, group) }
    }
  }

  proof no_tunnels_are_safe(rest)
  loops
}

// Removes and returns all of the tunnels that can be reached from a spot.
fn Tunnels.remove_group(edit self, start: Spot) -> Tunnels {
  require start < @torus.spot_count()
  claim @torus == old @torus and result.torus == @torus
  claim every edge, was_dug in old @dug { Int(@dug[edge]) + Int(result.dug[edge]) == Int(was_dug) }
  claim not @leaves(start, :east) and not @leaves(start, :south)

  var group = Tunnels.new(@torus), pending: List<Spot> = [start]
  while pending.pop() is some(spot) {
    invariant pending == [start] or (not @leaves(start, :east) and not @leaves(start, :south))

    for done, way in Direction.all {
      invariant (spot == start and done < 1) or not @leaves(start, :east)
      invariant (spot == start and done < 2) or not @leaves(start, :south)

      if not @leaves(spot, way) { continue }
      @flip(@torus.edge(spot, way))
      group.flip(@torus.edge(spot, way))
      pending.push(@torus.step(spot, way))
    }
  }

  group
}

// The rules as plain counts, which the claims above compare the code with.

spec fn tunnels_meeting(tunnels: Tunnels, spot: Spot) -> Int {
  Direction.all.count(direction => tunnels.dug[tunnels.torus.edge(spot, direction)])
}

// Counts the tunnels that go east from the last column, and so come back in the first.
spec fn east_seam_crossings(tunnels: Tunnels) -> Int {
  range_list(0, tunnels.torus.side).count(row => crosses_east(tunnels, row))
}

spec fn south_seam_crossings(tunnels: Tunnels) -> Int {
  range_list(0, tunnels.torus.side).count(column => crosses_south(tunnels, column))
}

pub spec fn crosses_east(tunnels: Tunnels, row: Int) -> Bool {
  tunnels.leaves(tunnels.torus.spot_at(-1, row), :east)
}

pub spec fn crosses_south(tunnels: Tunnels, column: Int) -> Bool {
  tunnels.leaves(tunnels.torus.spot_at(column, -1), :south)
}

// Flipping an edge changes the hills at its two ends, and nowhere else.
pub fn flip_changes_only_its_ends(before: Tunnels, from: Spot, way: Direction, spot: Spot) -> Bool {
  require from < before.torus.spot_count(), spot < before.torus.spot_count()
  claim result

  var after = copy before
  after.flip(before.torus.edge(from, way))
  is_end = spot == from or spot == before.torus.step(from, way)
  (after.has_hill(spot) != before.has_hill(spot)) == is_end
}

pub proof fn flip_moves_hills(before: Tunnels, after: Tunnels, from: Spot, way: Direction) {
  spec edge = before.torus.edge(from, way)

  require from < before.torus.spot_count(), after.torus == before.torus
  require after.dug == before.dug.with_item_at(edge, not before.dug[edge])

  claim every spot in 0..before.torus.spot_count() {
    (after.has_hill(spot) != before.has_hill(spot))
      == (spot == from or spot == before.torus.beside(from, way))
  }
}
