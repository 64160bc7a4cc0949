// A garden as the player has it: the hills, the cursor and the repair so far. The moles' tunnels
// aren't here, so nothing that's drawn from a Board can give them away.
import ../garden/torus { Direction, Spot, Torus }
import ../garden/tunnels { Tunnels }

type Step { from: Spot, direction: Direction }

pub type Board {
  pub readonly first_hills: List<Spot>,
  pub readonly repair: Tunnels,
  pub readonly cursor: Spot,
  pub readonly is_digging: Bool = false,
  trail: List<Step> = [],  // The steps that flipped an edge, for undo.
} where cursor < repair.torus.spot_count()
  claim every step in @trail { step.from < @repair.torus.spot_count() }

  // The trail accounts for the whole repair, so undoing all of it leaves nothing flipped.
  claim every edge, is_flipped in @repair.dug {
    is_flipped == (@trail.count(step => step.is_along(@repair.torus, edge)) % 2 == 1)
  }

spec fn Step.is_along(self, torus: Torus, edge: Int) -> Bool {
  @from < torus.spot_count() and torus.edge(@from, @direction) == edge
}

pub fn Board.new(torus: Torus, take hills: List<Spot>) -> Board {
  claim result.first_hills == old hills and result.torus() == torus
  claim not result.repair.dug.has(true) and result.trail.is_empty() and not result.is_digging
  claim if (old hills).first() is some(first) { result.cursor == first }

  cursor = hills.first() else 0
  Board { first_hills: hills, repair: Tunnels.new(torus), cursor }
}

pub fn Board.torus(self) -> Torus { @repair.torus }

pub fn Board.has_hill(self, spot: Spot) -> Bool {
  require spot < @torus().spot_count()

  @first_hills.has(spot) != @repair.has_hill(spot)
}

pub fn Board.hills(self) -> List<Spot> {
  claim every spot in 0..@torus().spot_count() { result.has(spot) == @has_hill(spot) }

  List.filled_by(@torus().spot_count(), spot => Spot(spot)).filter(spot => @has_hill(spot))
}

// A path joins two hills, so the spade only goes in at one.
pub fn Board.toggle_spade(edit self) {
  claim @has_the_work_of(old self) and @cursor == old @cursor

  @is_digging = not @is_digging and @has_hill(@cursor)
}

// While the spade is in, a step flips its edge, which pushes the hill along. The spade comes out
// when that hill meets another, and both vanish.
pub fn Board.walk(edit self, direction: Direction) {
  claim @cursor == (old self).torus().step(old @cursor, direction)
  claim every edge, is_flipped in @repair.dug {
    (is_flipped != (old @repair).dug[edge])
      == (old @is_digging and edge == @torus().edge(old @cursor, direction))
  }

  claim if not old @is_digging { @has_the_work_of(old self) }

  from = @cursor
  @cursor = @torus().step(from, direction)
  if @is_digging {
    @repair.flip(@repair.torus.edge(from, direction))
    @trail.push(Step { from, direction })
    @is_digging = @has_hill(@cursor)
  }
}

// Takes back the last step that flipped an edge, and leaves the spade in where that step began.
pub fn Board.undo(edit self) {
  claim if (old @trail).is_empty() { self == old self and not @repair.dug.has(true) }
  claim @trail.size == max(old @trail.size - 1, 0)

  Step { from, direction } = @trail.pop() else return
  @repair.flip(@repair.torus.edge(from, direction))
  @cursor = from
  @is_digging = true
}

// Lifts the spade, and goes to the next hill in reading order.
pub fn Board.jump_to_next_hill(edit self) {
  claim @has_the_work_of(old self)

  hills = @hills()
  next = hills.first_where(hill => hill > @cursor) else hills.first() else return
  @cursor = next
  @is_digging = false
}

// Whether two boards differ only in the cursor and the spade.
spec fn Board.has_the_work_of(self, other: Board) -> Bool {
  @first_hills == other.first_hills and @repair == other.repair and @trail == other.trail
}

// Undo puts the board back just as it was before a step of digging, wherever the cursor has been
// since. `later` is any board that has the work of the one after that step.
pub fn undo_takes_back_a_step(
  before: Board,
  direction: Direction,
  later: Board,
) -> ProofOnly<Bool> {
  require before.is_digging
  claim result

  var after = copy before, undone = copy later
  after.walk(direction)
  undone.undo()
  proof_only(not later.has_the_work_of(after) or undone == before)
}
