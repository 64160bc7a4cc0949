// Pairs the hills so that the paths between them are as short as can be in all, by Edmonds's
// method for a matching of least weight.
//
// Moats are dug around odd groups of hills. Each is half an edge wide, and none overlaps another.
// Every repair has to cross every moat, so one that crosses each just once, and digs nowhere else,
// is a shortest. Two groups can be joined in that way if their outer moats touch.
//
// Each round matches as many touching groups as it can. The groups that could be left out get one
// more moat, which those that touch share, and the groups in their way lose one. Some hill gains a
// moat in every round, so there are no more rounds than spots along a side.
import ../garden/torus { Direction, Spot, Torus }
import ../garden/tunnels { Tunnels }
import ./matching { Matching }

// A moat is given as the spots inside it.
pub data Proposal { repair: Tunnels, moats: List<List<Spot>> }

// A hill is named by its place in the list of hills, and a group by one of its hills.
type Pairing {
  torus: Torus,
  hills: List<Hill>,
  hill_at: List<Size?>,      // By spot.
  groups: List<List<Size>>,  // groups[n][hill] is the group inside the hill's nth moat from it.
}

type Hill { column: Int, row: Int, moats: Size = 0, is_paired: Bool = false }

// Returns a shortest repair, and the moats that show it to be one. Nothing about them is proved.
pub fn propose(torus: Torus, hills: [Spot]) -> Proposal {
  require torus.can_have_hills(hills)

  var pairing = Pairing(torus, hills)
  while pairing.move_moats() {}

  // The outer groups can all be matched now. Inside each, the groups that its path doesn't end in
  // can be matched with each other, and so on inward.
  var proposal = Proposal { repair: Tunnels.new(torus), moats: [] }
  while pairing.hills.any(hill => hill.moats > 0) {
    pairing.join_groups(edit proposal.repair)
    pairing.take_outer_moats(edit proposal.moats)
  }

  proposal
}

fn Pairing.new(torus: Torus, spots: [Spot]) -> Pairing {
  var hill_at = List<Size?>.filled(torus.spot_count(), none)
  for hill, spot in spots { hill_at[spot] = hill }
  Pairing {
    torus,
    hills: spots.map(spot => Hill { column: torus.column(spot), row: torus.row(spot) }),
    hill_at,
    groups: [List.filled_by(spots.size, hill => Size(hill))],
  }
}

// The group inside a hill's outer moat, or the hill by itself if it has none.
fn Pairing.group(self, hill: Size) -> Size { @groups[@hills[hill].moats][hill] }

// Runs one round. Returns false, and moves no moat, if every group can be matched.
fn Pairing.move_moats(edit self) -> Bool {
  var matching = @match_groups(@touching_hills()), has_moved = false
  @groups.push(List.filled(@hills.size, 0))
  for hill in 0..@hills.size {
    group = @group(hill)
    match matching.role(group) {
      :settled => continue
      :spare => {
        @hills[hill].moats += 1
        @groups[@hills[hill].moats][hill] = matching.base(group)
      }
      // A hill with no moat is never scarce, since any two groups that touch it touch each other.
      :scarce => @hills[hill].moats -= 1
    }

    has_moved = true
  }

  has_moved
}

// Returns the pairs of hills in different groups whose moats fill the way between them.
fn Pairing.touching_hills(self) -> List<(Size, Size)> {
  var pairs = List<(Size, Size)>()
  for a, hill in @hills {
    if hill.is_paired { continue }

    // A pair is found from the hill that has more moats, and so covers at least half of the way.
    @each_spot_near(hill, hill.moats, (spot, distance) => if @hill_at[spot] is some(b) {
      other = @hills[b]
      if hill.moats + other.moats == 2 * distance
          and (other.moats, b) < (hill.moats, a)
          and not other.is_paired
          and @group(a) != @group(b) {
        pairs.push((a, b))
      }
    })
  }

  pairs
}

fn Pairing.match_groups(self, pairs: [(Size, Size)]) -> Matching {
  Matching(@hills.size, pairs.map(((a, b)) => (@group(a), @group(b))))
}

// Matches the groups that no path ends in yet, and digs a path between each two.
fn Pairing.join_groups(edit self, edit repair: Tunnels) {
  var is_joined = List.filled(@hills.size, false)
  for i, hill in @hills {
    if hill.is_paired { is_joined[@group(i)] = true }
  }

  pairs =
    @touching_hills().filter(((a, b)) => not is_joined[@group(a)] and not is_joined[@group(b)])
  matching = @match_groups(pairs)
  for (a, b) in pairs {
    if is_joined[@group(a)] or matching.mate(@group(a)) != @group(b) { continue }
    dig_path(edit repair, @hills[a], @hills[b])
    for hill in [a, b] {
      is_joined[@group(hill)] = true
      @hills[hill].is_paired = true
    }
  }
}

// Takes each group's outer moat away, and adds it to `moats`.
fn Pairing.take_outer_moats(edit self, edit moats: List<List<Spot>>) {
  var insides = List.filled(@hills.size, List<Spot>())
  var is_taken = List.filled(@torus.spot_count(), false)
  for i in 0..@hills.size {
    if @hills[i].moats == 0 { continue }
    group = @group(i)
    @hills[i].moats -= 1
    @each_spot_near(@hills[i], @hills[i].moats / 2, (spot, _) => {
      if not replace(edit is_taken[spot], true) { insides[group].push(spot) }
    })
  }

  for inside in take insides {
    if not inside.is_empty() { moats.push(inside) }
  }
}

// Calls `visit` once with each spot that's at most `reach` steps from a hill, and its distance.
inline fn Pairing.each_spot_near(self, hill: Hill, reach: Int, visit: fn(Spot, Int)) {
  side = @torus.side
  (back, ahead) = ((side - 1) / 2, side / 2)
  for dy in -min(reach, back)..=min(reach, ahead) {
    (row, rest) = (wrap(hill.row + dy, side), reach - dy.abs())
    for dx in -min(rest, back)..=min(rest, ahead) {
      visit(row * side + wrap(hill.column + dx, side), dx.abs() + dy.abs())
    }
  }
}

// For a column or a row that's less than a side off the grid. It's quicker than dividing.
inline fn wrap(at: Int, side: Int) -> Int {
  if at < 0 { at + side } else if at >= side { at - side } else { at }
}

// Goes along the row and then along the column, each by the short way.
fn dig_path(edit repair: Tunnels, from: Hill, to: Hill) {
  torus = repair.torus
  var spot = torus.spot_at(from.column, from.row)
  for (offset, way) in [
    (to.column - from.column, Direction.east),
    (to.row - from.row, Direction.south),
  ] {
    ahead = wrap(offset, torus.side)
    (steps, heading) = if 2 * ahead <= torus.side {
      (ahead, way)
    } else {
      (torus.side - ahead, way.opposite)
    }

    for _ in 0..steps {
      repair.flip(torus.edge(spot, heading))
      spot = torus.step(spot, heading)
    }
  }
}
