// The odd clusters of a bed that are waiting to grow. There are only a few dozen, so a round finds
// the smallest by comparing all of their sizes, a vector at a time.
import masks

// Each cluster has a slot, which is its place in the queue or else one of these two.
pub type Slot = u16
pub const even: Slot = 0
pub const odd: Slot = 1
const first_slot = 2

const block = 32
const nothing = u16.max_value()

// Slots are handed out in order, and one that's been given up has the size `nothing`.
pub type Queue {
  sizes: List<u16> = [],
  roots: List<u16> = [],
  pub readonly count: Size = first_slot,
}

pub fn Queue.new() -> Queue { Queue {} }

// Starts the slots over. No cluster may be waiting.
pub inline fn Queue.restart(edit self) { @count = first_slot }

// Makes room for this many more calls of `offer`.
pub inline fn Queue.reserve(edit self, more: Size) {
  if @count + more > @sizes.size {
    size = (@count + more).round_up(2 * block)
    @sizes.grow_to(size, nothing)
    @roots.grow_to(size, 0)
  }
}

// Adds a cluster if its slot is `odd`, and returns its slot. A processor couldn't predict which it
// is, so this has no branch.
pub inline fn Queue.offer(edit self, root: u16, size: u16, slot: Slot) -> Slot {
  free_slot = Slot(@count)
  @sizes[free_slot] = if slot == odd { size } else { nothing }
  @roots[free_slot] = root
  @count += Int(slot == odd)
  if slot == odd { free_slot } else { slot }
}

// Gives up the slots of two clusters that have merged, and returns the slot of the whole.
pub inline fn Queue.merge(edit self, a: Slot, b: Slot) -> Slot {
  @sizes[a] = nothing
  @sizes[b] = nothing
  min(a, odd) ^ min(b, odd)
}

// Removes the clusters that have the smallest size, and visits their roots, the latest first.
pub inline fn Queue.drain_smallest(edit self, visit: fn(u16)) {
  pairs = @count.ceil_div(2 * block)
  var least = [nothing; block]
  for pair in 0..pairs {
    sizes = @sizes.chunk(pair, 2 * block)
    for i in 0..block { least[i] = min(least[i], min(sizes[i], sizes[block + i])) }
  }

  var smallest = nothing
  for i in 0..block { smallest = min(smallest, least[i]) }
  if smallest == nothing { return }

  for pair in reverse 0..pairs {
    sizes = @sizes.chunk(pair, 2 * block)
    var rest = masks.bitmask_x64(i => sizes[i] == smallest)
    while rest != 0 {
      i = rest.bit_width() - 1
      rest ^= u64(1) << i
      @sizes[pair * 2 * block + i] = nothing
      visit(@roots[pair * 2 * block + i])
    }
  }
}
