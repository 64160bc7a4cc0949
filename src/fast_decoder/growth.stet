// Grows the clusters of one bed, and finds the forest that Decoder would find in each garden.
//
// If a cluster goes around the world, the verdict depends on which of its edges are in the forest.
// So every merge here has to come in the same order as Decoder's. A bed's gardens never touch, so
// they can share one queue and still each get the rounds that it would have alone.
//
// A processor couldn't predict many of the choices here, so they choose between values and take no
// branch. That's why there are stores whose only effect is to be overwritten.
import masks
import ../garden/torus { Direction }
import ../plain_decoder/frontiers { Reach, whole_edge }
import ../practice/field { Bed, BedSide, Field, bed_width }
import ./forest { Forest }
import ./marks { Marks }
import ./waiting { Queue, Slot, even, odd }

// A bed's spots are numbered as in a packed plane, from `first_spot` on. A row's margin at each end
// lets vector code add or subtract a row in every lane.
const first_spot = bed_width

type Place<n> = u16 where it < n
type RowCount<n> = Int where 0 <= it <= n / bed_width - 2
type ClusterSize = u16 where it <= bed_width * bed_width
type Places<n> = [Place<n>; n]

// The parent of a spot that's in no cluster. While a cluster grows, its root is the parent of this.
const free = 0

// A place in the margin, with no spots, for a merge that does nothing.
const spare = 1

// A Direction's number. An edge is numbered by a spot and a Way from it, as `4 * spot + way`.
type Way = Int where 0 <= it < 4
type EdgeNumber<n> = u16 where it < 4 * n

const east = Int(Direction.east)
const south = Int(Direction.south)
const west = Int(Direction.west)
const north = Int(Direction.north)

// The Growth for a Field<room>. It has n places, which are a bed's packed rows and the two margins.
pub type BedGrowth<room> = Growth<room, ((room * room - 1) / bed_width + 3) * bed_width>

pub type Growth<room, n> {
  width: BedSide,
  rows: RowCount<n>,                          // As in a packed plane.
  neighbors: [Place<n>; 4 * n] = [0; 4 * n],  // By EdgeNumber.

  parent: Places<n> = [0; n],
  reach: [Reach; n] = [0; n],
  forest_edges: [u8; n] = [0; n],  // A bit for each Way, at one end of the edge.

  // A cluster's frontier is a ring, whose last spot leads to its first. It's never empty, so it
  // may have spots that can't grow any more.
  next: Places<n> = [0; n],

  // These describe a whole cluster, and are kept up to date only at its root. Elsewhere size is 0.
  last: Places<n> = [0; n],
  size: [ClusterSize; n] = [0; n],
  slot: [Slot; n] = [even; n],

  queue: Queue = Queue(),
  odd_clusters: Size = 0,

  // What's to be done in the first round.
  spots_with_joins: Marks = Marks(),
  joins: [EdgeNumber<n>; 2 * n] = [0; 2 * n],

  // The odd clusters that the first round leaves, by whether they have one hill or more.
  lone_hills: Marks = Marks(),
  larger_odd_roots: Marks = Marks(),

  // The clusters and the spots that grow in a later round, and where each cluster's spots end.
  roots: Places<n> = [0; n],
  ends: Places<n> = [0; n],
  spots: Places<n> = [0; n],
}

pub inline fn Growth.new<room, n>(field: Field<room>) -> Growth<room, n> {
  var growth = Growth<room, n> { width: field.width, rows: field.packed_rows() }
  growth.list_neighbors(field)
  growth
}

fn Growth.list_neighbors(edit self, field: Field<room>) {
  (side, width) = (field.side, field.width)
  for row in 0..side {
    (to_south, to_north) = (field.row_below(row) - row, field.row_above(row) - row)
    for first_column in 0..width by side {
      for column in 0..side {
        spot = first_spot + row * width + first_column + column
        @neighbors[4 * spot + east] = Place<n>(spot + if column == side - 1 { 1 - side } else { 1 })
        @neighbors[4 * spot + south] = Place<n>(spot + to_south * width)
        @neighbors[4 * spot + west] = Place<n>(spot + if column == 0 { side - 1 } else { -1 })
        @neighbors[4 * spot + north] = Place<n>(spot + to_north * width)
      }
    }
  }
}

// Completes one bed of a forest that's been begun.
pub fn Growth.complete(edit self, edit forest: Forest<room>, bed: Bed) {
  @start(forest, bed)
  @join_hills(@list_joins())
  var growing = @extend_lone_hills()
  loop {
    @merge_frontiers(growing)
    if @odd_clusters == 0 { break }
    growing = @extend_smallest()
  }

  @write_edges(edit forest, bed)
}

inline fn spot_at(row: Int, column: Int) -> Int { first_spot + row * bed_width + column }
inline fn has(bits: u64, column: Int) -> Bool { (bits >> column) & 1 == 1 }

// Makes a cluster of each hill and the neighbors that it takes, whose frontier is that hill, then
// the one to its west, then the one to its north. Each hill has grown by half an edge.
simd fn Growth.start(edit self, forest: Forest<room>, bed: Bed) {
  (width, rows) = (@width, @rows)
  for row in 0..rows {
    hills = forest.hills[row][bed]
    (takes_west, takes_north) = (forest.takes_west[row][bed], forest.takes_north[row][bed])
    later_west = if row + 1 < rows { forest.takes_west[row + 1][bed] } else { 0 }
    later_north = if row + 1 < rows { forest.takes_north[row + 1][bed] } else { 0 }
    taken_west = (takes_west >> 1) | (later_west <<% 63)
    taken_north = ((takes_north >> 1) >> (width - 1)) | (later_north <<% (bed_width - width))
    in_middle = taken_west & ((takes_north >> 1) | (later_north <<% 63))
    roots = hills & ~(taken_west | taken_north)

    // These loops are only vectorized if they're kept apart.
    var root = [Place<n>(0); bed_width]
    var last = [Place<n>(0); bed_width]
    var size = [ClusterSize(0); bed_width]
    for k in 0..bed_width {
      spot = u16(spot_at(row, k))
      root[k] = if has(taken_north, k) { spot + u16(width) } else { spot }
      root[k] = if has(taken_west, k) { spot + 1 } else { root[k] }
    }

    for k in 0..bed_width {
      spot = u16(spot_at(row, k))
      last[k] = if has(takes_west, k) { spot - 1 } else { root[k] }
      last[k] = if has(takes_north, k) { spot - u16(width) } else { last[k] }
    }

    for k in 0..bed_width {
      size[k] = if has(roots, k) { 2 } else { 0 }
      size[k] = if has(roots & ~(takes_west | takes_north), k) { 1 } else { size[k] }
      size[k] = if has(takes_west & takes_north, k) { 3 } else { size[k] }
    }

    for k in 0..bed_width {
      spot = u16(spot_at(row, k))
      next = if has(in_middle, k) { spot + 1 - u16(width) } else { last[k] }
      @next[spot_at(row, k)] = if has(takes_west, k) { spot - 1 } else { next }
    }

    for k in 0..bed_width {
      @parent[spot_at(row, k)] = if has(hills, k) { root[k] } else { free }
      @last[spot_at(row, k)] = last[k]
      @size[spot_at(row, k)] = size[k]
      @slot[spot_at(row, k)] = even
    }

    (to_east, to_south) = (forest.east[row][bed], forest.south[row][bed])
    (to_west, to_north) = (forest.west[row][bed], forest.north[row][bed])
    for k in 0..bed_width {
      @reach[spot_at(row, k)] = if has(hills, k) { 1 } else { 0 }
      @forest_edges[spot_at(row, k)] = bit_if(has(to_east, k), east)
        | bit_if(has(to_south, k), south)
        | bit_if(has(to_west, k), west)
        | bit_if(has(to_north, k), north)
    }

    @spots_with_joins.add(u16(spot_at(row, 0)), to_east | to_south | to_west | to_north)
  }
}

inline fn bit(way: Way) -> u8 { u8(1) << way }

inline fn bit_if(is_set: Bool, way: Way) -> u8 {
  if is_set { bit(way) } else { 0 }
}

// The Ways in each set of them, from the last to the first.
const ways_in: [[u16; 4]; 16] = list_ways()

fn list_ways() -> [[u16; 4]; 16] {
  var lists = [[u16(0); 4]; 16]
  for bits in 0..16 {
    for way in 0..4 {
      if has(u64(bits), way) { lists[bits][(bits >> (way + 1)).count_ones()] = u16(way) }
    }
  }

  lists
}

// Lists the first round's other edges, from the last that's met to the first. Returns their count.
simd fn Growth.list_joins(edit self) -> Int {
  var count = 0
  @spots_with_joins.drain(spot => {
    ways = @forest_edges[spot]
    for i in 0..4 { @joins[count + i] = 4 * u16(spot) + ways_in[ways][i] }
    count += ways.count_ones()
  })

  count
}

// Runs the rest of the first round. A cluster's last spot is made its root, so that the roots are
// in the order in which Decoder would queue them.
simd fn Growth.join_hills(edit self, count: Int) {
  require count <= @joins.size

  // Frontiers are joined a turn late, so that the next search needn't wait for those stores.
  var late = Merge<n> { a: spare, b: spare, root: spare, child: spare }
  for i in reverse 0..count {
    edge = @joins[i]
    (a, b) = (@find_root(edge / 4), @find_root(@neighbors[edge]))
    if a == b {
      @forest_edges[edge / 4] ^= bit(edge % 4)
    } else {
      @join_frontiers(late)
      late = Merge { a, b, root: max(a, b), child: min(a, b) }
      @parent[late.child] = late.root
    }
  }

  @join_frontiers(late)
}

// Takes two steps before it tests anything, since the root is seldom farther than that.
inline fn Growth.find_root(edit self, from: Place<n>) -> Place<n> {
  var spot: Place<n> = @parent[@parent[from]]
  while @parent[spot] != spot {
    grandparent = @parent[@parent[spot]]
    @parent[spot] = grandparent
    spot = grandparent
  }

  spot
}

// Two clusters, and which of their roots is to be the root of both.
type Merge<n> { a: Place<n>, b: Place<n>, root: Place<n>, child: Place<n> }

// The larger cluster's frontier comes first, or a's if they're equal.
inline fn Growth.join_frontiers(edit self, merge: Merge<n>) {
  Merge { a, b, root, child } = merge
  (last_a, last_b) = (@last[a], @last[b])
  (size_a, size_b) = (@size[a], @size[b])
  (first_a, first_b) = (@next[last_a], @next[last_b])
  @next[last_a] = first_b
  @next[last_b] = first_a
  @last[root] = if size_a >= size_b { last_b } else { last_a }
  @size[root] = size_a + size_b
  @size[child] = 0
}

// Starts the second round, in which the hills that are still alone grow again, and queues the other
// odd clusters. Returns how many clusters grow.
simd fn Growth.extend_lone_hills(edit self) -> Int {
  for row in 0..@rows {
    var sizes = [u16(0); bed_width]
    for k in 0..bed_width { sizes[k] = @size[spot_at(row, k)] }
    lone = masks.bitmask_x64(k => sizes[k] == 1)
    @lone_hills.add(u16(spot_at(row, 0)), lone)
    @larger_odd_roots.add(u16(spot_at(row, 0)), masks.bitmask_x64(k => sizes[k] & 1 != 0) ^ lone)
  }

  var count = 0
  @larger_odd_roots.drain(root => {
    @roots[count] = Place<n>(root)
    count += 1
  })

  @queue.restart()
  @queue.reserve(count)
  for i in reverse 0..count {
    @slot[@roots[i]] = @queue.offer(@roots[i], @size[@roots[i]], odd)
  }

  @odd_clusters = count
  count = 0
  @lone_hills.drain(hill => {
    @reach[hill] = whole_edge
    @slot[hill] = odd
    @spots[count] = Place<n>(hill)
    @roots[count] = Place<n>(hill)
    @ends[count] = Place<n>(count + 1)
    count += 1
  })

  @odd_clusters += count
  count
}

// Starts any later round. Returns how many clusters grow.
simd fn Growth.extend_smallest(edit self) -> Int {
  var count = 0, end = 0
  @queue.drain_smallest(root => {
    @roots[count] = Place<n>(root)
    count += 1
  })

  if count == 0 { panic("an odd cluster isn't in the queue") }
  for i in 0..count {
    @slot[@roots[i]] = odd
    end = @extend_frontier(@roots[i], end)
    @ends[i] = Place<n>(end)
  }

  count
}

// Grows a cluster's frontier, and adds it to `spots` from `start` on. Returns where that ends.
inline fn Growth.extend_frontier(edit self, root: Place<n>, start: Int) -> Int {
  last = @last[root]
  first = @next[last]
  var spot = first, kept = first, count = start
  loop {
    (reach, following) = (@reach[spot], @next[spot])
    @reach[spot] = if reach == 0 { 1 } else { whole_edge }
    @parent[spot] = root
    @spots[count] = spot
    count += Int(reach != whole_edge)
    @next[kept] = spot
    kept = if reach == 0 { spot } else { kept }
    if spot == last { break }
    spot = following
  }

  @next[kept] = first
  @last[root] = kept
  count
}

// The cluster whose spots are meeting their neighbors. It's kept in registers meanwhile, and its
// ring is open. `taken` has a bit for each free neighbor of this spot that isn't counted yet.
type Grower<n> { root: Place<n>, first: Place<n>, last: Place<n>, size: Int, taken: u64 = 0 }

inline fn Growth.open(edit self, root: Place<n>) -> Grower<n> {
  @parent[free] = root
  Grower { root, first: @next[@last[root]], last: @last[root], size: @size[root] }
}

inline fn Growth.count_taken(edit self, edit grower: Grower<n>, spot: Place<n>) {
  @forest_edges[spot] |= u8(grower.taken)
  grower.size += replace(edit grower.taken, 0).count_ones()
}

inline fn Growth.close(edit self, grower: Grower<n>) {
  @next[grower.last] = grower.first
  @last[grower.root] = grower.last
  @size[grower.root] = ClusterSize(grower.size)
}

// Ends a round. Merges each cluster that grew with all that it now meets, and queues the odd ones.
simd fn Growth.merge_frontiers(edit self, count: Int) {
  require 0 <= count <= n

  var start = 0
  for i in 0..count {
    var grower = @open(@find_root(@roots[i]))
    for at in replace(edit start, @ends[i])..Int(@ends[i]) {
      spot = @spots[at]
      if @reach[spot] == whole_edge {
        @meet_all(edit grower, spot)
      } else {
        @meet_half_way(edit grower, spot, east)
        @meet_half_way(edit grower, spot, south)
        @meet_half_way(edit grower, spot, west)
        @meet_half_way(edit grower, spot, north)
      }

      // The rest of the last round would only join even clusters, which changes no repair.
      if @odd_clusters == 0 { return }
    }

    @close(grower)
  }

  @queue.reserve(count)
  for i in 0..count {
    root = @find_root(@roots[i])
    @slot[root] = @queue.offer(root, @size[root], @slot[root])
  }
}

// Half an edge meets only the neighbors that have grown too, so none of them is free.
inline fn Growth.meet_half_way(edit self, edit grower: Grower<n>, spot: Place<n>, way: Way) {
  neighbor = @neighbor(spot, way)
  parent = @parent[neighbor]
  met = if @reach[neighbor] == 0 { grower.root } else { parent }
  if @parent[met] != grower.root { @merge_with(edit grower, spot, way, met) }
}

// All four parents are read first, or each read would wait to learn where the last store went.
inline fn Growth.meet_all(edit self, edit grower: Grower<n>, spot: Place<n>) {
  (to_east, to_south) = (@parent[@neighbor(spot, east)], @parent[@neighbor(spot, south)])
  (to_west, to_north) = (@parent[@neighbor(spot, west)], @parent[@neighbor(spot, north)])
  @meet(edit grower, spot, east, to_east)
  @meet(edit grower, spot, south, to_south)
  @meet(edit grower, spot, west, to_west)
  @meet(edit grower, spot, north, to_north)
  @count_taken(edit grower, spot)
}

inline fn Growth.neighbor(self, spot: Place<n>, way: Way) -> Place<n> {
  @neighbors[4 * Int(spot) + way]
}

inline fn Growth.meet(
  edit self,
  edit grower: Grower<n>,
  spot: Place<n>,
  way: Way,
  parent: Place<n>,
) {
  if @parent[parent] != grower.root {
    @count_taken(edit grower, spot)
    @merge_with(edit grower, spot, way, parent)
    return
  }

  // The neighbor is in this cluster already, or else it's free and is taken in.
  neighbor = @neighbor(spot, way)
  @next[grower.last] = neighbor
  grower.last = if parent == free { neighbor } else { grower.last }
  grower.taken = if parent == free { grower.taken + bit(way) } else { grower.taken }
  @parent[neighbor] = grower.root
}

// Merges with the cluster of a spot that's been met, unless that turns out to be this one.
inline fn Growth.merge_with(
  edit self,
  edit grower: Grower<n>,
  spot: Place<n>,
  way: Way,
  met: Place<n>,
) {
  other = @find_root(met)
  @parent[met] = other
  if other == grower.root { return }

  @forest_edges[spot] |= bit(way)
  @close(grower)
  grower = @open(@merge(grower.root, other))
}

// Puts the smaller cluster under the larger one, and returns the root of both.
inline fn Growth.merge(edit self, a: Place<n>, b: Place<n>) -> Place<n> {
  root = if @size[a] >= @size[b] { a } else { b }
  child = if @size[a] >= @size[b] { b } else { a }
  @join_frontiers(Merge { a, b, root, child })
  @parent[child] = root
  @odd_clusters -= 2 * Int(min(min(@slot[a], @slot[b]), odd))
  @slot[root] = @queue.merge(@slot[a], @slot[b])
  root
}

simd fn Growth.write_edges(self, edit forest: Forest<room>, bed: Bed) {
  for row in 0..@rows {
    forest.east[row][bed] = @edges_in(row, east)
    forest.south[row][bed] = @edges_in(row, south)
    forest.west[row][bed] = @edges_in(row, west) | forest.takes_west[row][bed]
    forest.north[row][bed] = @edges_in(row, north) | forest.takes_north[row][bed]
  }
}

inline fn Growth.edges_in(self, row: Int, way: Way) -> u64 {
  require 0 <= row < @rows

  masks.bitmask_x64(k => @forest_edges[spot_at(row, k)] & bit(way) != 0)
}
