// Grows the clusters of one bed, and finds the forest that Decoder would find in each garden.
//
// If a cluster goes around the world, the verdict depends on which of its edges are in the forest.
// So every merge here has to come in the same order as Decoder's. A bed's gardens never touch, so
// they can share one queue and still each get the rounds that it would have alone.
import masks
import ./field { Bed, Edges, Field, Plane, bed_width }
import ./torus { Direction }

// A bed's spots are numbered row by row, with `bed_width` to a row.
const max_spots = bed_width * bed_width

// This is the parent of a spot that's in no cluster, and the end of a list in the queue.
const nobody = max_spots

// The spare items are for `nobody`, and for stores that go past the end of a list.
const capacity = max_spots + bed_width

type Place = u16 where it < capacity
type Places = [Place; capacity]

// A Direction's number.
type Way = Int where 0 <= it < 4

const east = Int(Direction.east)
const south = Int(Direction.south)
const west = Int(Direction.west)
const north = Int(Direction.north)

// A spot has a bit for each half edge that its cluster has grown out from it.
const half_edge = 1
const whole_edge = 3

// A cluster that's waiting to grow. If it's merged meanwhile, its entry is left to be skipped.
type Entry { root: Place, next: u16 }

pub type Growth {
  field: Field = Field(bed_width),
  neighbors: [[Place; 4]; capacity] = [[0; 4]; capacity],  // By Direction.

  parent: Places = [0; capacity],
  reach: [u8; capacity] = [0; capacity],

  // A bit for each Direction whose edge differs from the joins below, at either end of the edge.
  forest_changes: [u8; capacity] = [0; capacity],

  // A cluster's frontier is a ring, whose last spot leads to its first. It's never empty, so it
  // may have spots that can't grow any more.
  next: Places = [0; capacity],

  // These describe a whole cluster, and are kept up to date only at its root.
  last: Places = [0; capacity],
  size: [u16; capacity] = [0; capacity],
  is_odd: [u8; capacity] = [0; capacity],
  is_queued: [u8; capacity] = [0; capacity],

  // The queue has a list of entries for each size of cluster, and a bit for each that has any.
  entries: List<Entry> = [],
  first_entry_by_size: [u16; capacity] = [no_entry; capacity],
  queued_sizes: [u64; bed_width + 1] = [0; bed_width + 1],

  // The clusters and the spots that grow in the current round.
  roots: Places = [0; capacity],
  spots: Places = [0; capacity],

  // The edges that the first round tried to add to the forest.
  east_joins: [u64; bed_width] = [0; bed_width],
  south_joins: [u64; bed_width] = [0; bed_width],
}

const no_entry = u16.max_value()

// A Growth is large, so it's set up where it will stay.
pub fn Growth.boxed(field: Field) -> Box<Growth> {
  var growth = Box.of(Growth {})
  growth.set_field(field)
  growth
}

fn Growth.set_field(edit self, field: Field) {
  @field = field
  side = field.side
  for row in 0..side {
    for first in 0..bed_width / side * side by side {
      for column in 0..side {
        start = row * bed_width + first
        @neighbors[start + column] = [
          Place(start + if column == side - 1 { 0 } else { column + 1 }),
          Place(field.row_below(row) * bed_width + first + column),
          Place(start + if column == 0 { side - 1 } else { column - 1 }),
          Place(field.row_above(row) * bed_width + first + column),
        ]
      }
    }
  }
}

// Writes the forest for one bed.
pub fn Growth.grow_forest(edit self, hills: Plane, bed: Bed, edit forest: Edges) {
  @start(hills, bed)
  @join_hills(hills, bed)
  @enqueue_odd()
  @grow()
  @write_forest(bed, edit forest)
}

// Makes each hill a cluster, which has grown by half an edge.
simd fn Growth.start(edit self, hills: Plane, bed: Bed) {
  for row in 0..@field.side {
    bits = hills[row][bed]
    for column in 0..bed_width {
      spot = row * bed_width + column
      has_hill = (bits >> column) & 1 == 1
      @parent[spot] = if has_hill { Place(spot) } else { nobody }
      @next[spot] = Place(spot)
      @last[spot] = Place(spot)
      @size[spot] = if has_hill { 1 } else { 0 }
      @reach[spot] = if has_hill { half_edge } else { 0 }
      @forest_changes[spot] = 0
      @is_queued[spot] = 0
    }
  }
}

// Runs the first round, in which hills that are neighbors merge. Decoder takes them from the last
// spot to the first, so it meets each edge going west or north, unless it's on a seam.
simd fn Growth.join_hills(edit self, hills: Plane, bed: Bed) {
  field = @field
  bottom = field.side - 1
  var joined_below: u64 = 0
  for row in reverse 0..field.side {
    here = hills[row][bed]
    joined = here & field.shift_west(here)

    // The top of a square of four hills would only close a cycle.
    @east_joins[row] = joined & ~joined_below
    @south_joins[row] = here & hills[field.row_below(row)][bed]
    joined_below = joined
    var wraps = @east_joins[row] & field.last_columns
    while wraps != 0 {
      @join(Place(row * bed_width + masks.first_set_bit(wraps)), east)
      wraps = masks.clear_first_set_bit(wraps)
    }

    to_south = if row == bottom { @south_joins[row] } else { 0 }
    to_west = (@east_joins[row] & ~field.last_columns) <<% 1
    to_north = if row == 0 { 0 } else { here & hills[row - 1][bed] }
    var rest = to_south | to_west | to_north
    while rest != 0 {
      column = 63 - rest.leading_zeros()
      rest ^= u64(1) << column
      spot = Place(row * bed_width + column)
      if (to_south >> column) & 1 == 1 { @join(spot, south) }
      if (to_west >> column) & 1 == 1 { @join(spot, west) }
      if (to_north >> column) & 1 == 1 { @join(spot, north) }
    }
  }
}

// A cluster's last spot is made its root, so that `enqueue_odd` finds them in Decoder's order.
inline fn Growth.join(edit self, spot: Place, way: Way) {
  a = @find_root(spot)
  b = @find_root(@neighbors[spot][way])
  if a == b {
    @forest_changes[spot] ^= u8(1) << way
    return
  }

  @link(a, b, max(a, b), min(a, b))
}

// Makes one cluster of two. The larger one's frontier comes first, or a's if they're equal.
inline fn Growth.link(edit self, a: Place, b: Place, root: Place, child: Place) {
  (last_a, last_b) = (@last[a], @last[b])
  (size_a, size_b) = (@size[a], @size[b])
  (first_a, first_b) = (@next[last_a], @next[last_b])
  @next[last_a] = first_b
  @next[last_b] = first_a
  @last[root] = if size_a >= size_b { last_b } else { last_a }
  @size[root] = size_a + size_b
  @size[child] = 0
  @parent[child] = root
}

inline fn Growth.find_root(edit self, from: Place) -> Place {
  var spot = @parent[from], above = @parent[spot]
  while above != spot {
    grandparent = @parent[above]
    @parent[spot] = grandparent
    spot = grandparent
    above = @parent[spot]
  }

  spot
}

simd fn Growth.enqueue_odd(edit self) {
  @entries.clear()
  for row in reverse 0..@field.side {
    for column in 0..bed_width {
      @is_odd[row * bed_width + column] = u8(@size[row * bed_width + column] & 1)
    }

    var rest = masks.bitmask_x64(column => @size[row * bed_width + column] & 1 != 0)
    while rest != 0 {
      column = 63 - rest.leading_zeros()
      rest ^= u64(1) << column
      @enqueue(Place(row * bed_width + column))
    }
  }
}

inline fn Growth.enqueue(edit self, root: Place) {
  size = @size[root]
  @is_queued[root] = 1
  @queued_sizes[size >> 6] |= u64(1) << Int(size & 63)
  next = replace(edit @first_entry_by_size[size], u16(@entries.size))
  @entries.push(Entry { root, next })
}

// Runs the other rounds.
simd fn Growth.grow(edit self) {
  for word in 0..=@field.side {
    while @queued_sizes[word] != 0 {
      size = word * 64 + masks.first_set_bit(@queued_sizes[word])
      @queued_sizes[word] = masks.clear_first_set_bit(@queued_sizes[word])
      var at = replace(edit @first_entry_by_size[size], no_entry), root_count = 0
      while at != no_entry {
        Entry { root, next } = @entries[at]
        @roots[root_count] = root
        root_count += Int(@size[root] == u16(size))
        at = next
      }

      var spot_count = 0
      for i in 0..root_count { spot_count = @extend_frontier(@roots[i], spot_count) }
      for i in 0..spot_count { @merge_neighbors(@spots[i]) }
      for i in 0..root_count {
        root = @find_root(@roots[i])
        if @is_odd[root] > @is_queued[root] { @enqueue(root) }
      }
    }
  }
}

// Grows a cluster's frontier, and adds it to `spots` from `start` on. Returns where that ends.
inline fn Growth.extend_frontier(edit self, root: Place, start: Int) -> Int {
  @is_queued[root] = 0
  last = @last[root]
  first = @next[last]
  var spot = first, kept = first, count = start
  loop {
    reach = @reach[spot]
    following = @next[spot]
    @reach[spot] = (reach <<% 1 | 1) & whole_edge
    @parent[spot] = root
    @spots[count] = spot
    count += Int(reach != whole_edge)
    @next[kept] = spot
    kept = if reach == 0 { spot } else { kept }
    if spot == last { break }
    spot = following
  }

  @next[kept] = first
  @last[root] = kept
  count
}

inline fn Growth.merge_neighbors(edit self, spot: Place) {
  var root = @find_root(spot)
  if @reach[spot] == half_edge {
    for way in 0..4 {
      neighbor = @neighbors[spot][way]
      parent = @parent[neighbor]
      if @parent[if @reach[neighbor] == 0 { root } else { parent }] != root {
        root = @merge(root, spot, way)
      }
    }

    return
  }

  // Whether a neighbor is free is a toss-up, so it's taken in without a branch.
  var last = @last[root], first = @next[last], size = @size[root], taken: u8 = 0
  for way in 0..4 {
    neighbor = @neighbors[spot][way]
    parent = @parent[neighbor]
    is_free = parent == nobody
    if @parent[if is_free { root } else { parent }] != root {
      @next[last] = first
      @last[root] = last
      @size[root] = size
      root = @merge(root, spot, way)
      last = @last[root]
      first = @next[last]
      size = @size[root]
    }

    @parent[neighbor] = root
    @next[last] = neighbor
    last = if is_free { neighbor } else { last }
    size += u16(Int(is_free))
    taken |= u8(Int(is_free)) << way
  }

  @next[last] = first
  @last[root] = last
  @size[root] = size
  @forest_changes[spot] ^= taken
}

inline fn Growth.merge(edit self, a: Place, spot: Place, way: Way) -> Place {
  b = @find_root(@neighbors[spot][way])
  if a == b { return a }
  @forest_changes[spot] ^= u8(1) << way
  root = if @size[a] >= @size[b] { a } else { b }
  child = if @size[a] >= @size[b] { b } else { a }
  @link(a, b, root, child)
  @is_odd[root] = @is_odd[a] ^ @is_odd[b]
  @is_queued[root] = 0
  root
}

simd fn Growth.write_forest(self, bed: Bed, edit forest: Edges) {
  for row in 0..@field.side {
    forest.east[row][bed] =
      @east_joins[row] ^ @changes(row, east) ^ @field.shift_west(@changes(row, west))
    forest.south[row][bed] =
      @south_joins[row] ^ @changes(row, south) ^ @changes(@field.row_below(row), north)
  }
}

inline fn Growth.changes(self, row: Int, way: Way) -> u64 {
  require 0 <= row < bed_width

  masks.bitmask_x64(column => @forest_changes[row * bed_width + column] & (u8(1) << way) != 0)
}
