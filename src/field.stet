// Many small gardens, stored as bits so that practice can work on all of them at once.
//
// A bed has as many gardens side by side as fit in 64 columns, so each of its rows is a u64. A
// field has eight beds, so each of its rows is a vector. Gardens are numbered across the beds
// first.
import ./torus { min_side }
import ./tunnels { Verdict, loop_verdict }

pub const bed_width = 64
pub const beds = 8

pub type BedSide = Int where min_side <= it <= bed_width
pub type Bed = Int where 0 <= it < beds
pub type Column = Int where 0 <= it < bed_width

// A Plane has a bit for each spot. Only as many of its rows are used as a garden has.
pub type Row = [u64; beds]
pub type Plane<room> = [Row; room]

pub inline fn empty_plane<room>() -> Plane<room> { [[0; beds]; room] }

// A set of edges, as Tunnels is for one garden. Each spot has the edges to its east and its south.
pub data Edges<room> {
  east: Plane<room> = empty_plane<room>(),
  south: Plane<room> = empty_plane<room>(),
}

pub fn Edges.clear(edit self, field: Field<room>) {
  @east[..field.side].fill([0; beds])
  @south[..field.side].fill([0; beds])
}

// Flips every edge of the repair.
pub simd fn Edges.apply(edit self, field: Field<room>, repair: Edges<room>) {
  for row in 0..field.side {
    for bed in 0..beds {
      @east[row][bed] ^= repair.east[row][bed]
      @south[row][bed] ^= repair.south[row][bed]
    }
  }
}

// A Field<room> and all that goes with it have room for beds with as many spots as a garden of that
// side. This much is enough for most small gardens, and takes half of the memory that `bed_width`
// does.
pub const small_room = 36

pub fn has_room(room: BedSide, side: BedSide) -> Bool { side * used_width(side) <= room * room }

fn used_width(side: BedSide) -> BedSide { bed_width / side * side }

type FieldSide<room> = Int where min_side <= it <= min(room, bed_width)

pub type Field<room> {
  pub readonly side: FieldSide<room>,
  pub readonly width: BedSide,     // How many of a bed's columns are used.
  pub readonly last_columns: u64,  // A bit for each garden of a bed.
  starts: u64,                     // Where each garden starts, and where the unused columns do.
}

pub fn Field.new<room>(side: BedSide) -> Field<room> {
  require has_room(room, side)

  var last_columns: u64 = 0
  for column in side - 1..bed_width by side { last_columns |= u64(1) << column }
  Field { side, width: used_width(side), last_columns, starts: (last_columns <<% 1) | 1 }
}

pub fn gardens_per_field(side: BedSide) -> Int { beds * (bed_width / side) }
pub fn Field.garden_count(self) -> Int { gardens_per_field(@side) }

// Returns a garden's bed and its first column there.
pub fn Field.locate(self, garden: Int) -> (Bed, Column) {
  require 0 <= garden < @garden_count()

  (garden % beds, garden / beds * @side)
}

// Moves each bit of a bed's row to the next spot, around its own garden.
pub inline fn Field.shift_east(self, bits: u64) -> u64 {
  blend(bits <<% 1, bits >> (@side - 1), @starts)
}

pub inline fn Field.shift_west(self, bits: u64) -> u64 {
  blend(bits >> 1, bits <<% (@side - 1), @last_columns)
}

// Takes b's bits where the mask is set, and a's elsewhere. Written this way, it's one instruction.
inline fn blend(a: u64, b: u64, mask: u64) -> u64 { a ^ ((a ^ b) & mask) }

pub inline fn Field.row_above(self, row: Int) -> Int {
  if row == 0 { @side - 1 } else { row - 1 }
}

pub inline fn Field.row_below(self, row: Int) -> Int {
  if row == @side - 1 { 0 } else { row + 1 }
}

// How many rows a packed plane has.
pub inline fn Field.packed_rows(self) -> Int {
  claim 1 <= result <= bed_width

  (@side * @width).ceil_div(bed_width)
}

// Closes up the unused columns, so that a bed's bits are numbered `row * width + column`.
pub simd fn Field.pack(self, edit plane: Plane<room>) {
  var pending = [u64(0); beds], filled: Column = 0, count = 0
  for row in 0..@side {
    bits = plane[row]
    for bed in 0..beds { pending[bed] |= bits[bed] <<% filled }
    plane[count] = pending
    if filled + @width >= bed_width {
      for bed in 0..beds { pending[bed] = (bits[bed] >> 1) >> (bed_width - 1 - filled) }
      count += 1
    }

    filled = (filled + @width) % bed_width
  }

  if filled > 0 { plane[count] = pending }
}

pub simd fn Field.unpack(self, edit plane: Plane<room>) {
  columns = u64.max_value() >> (bed_width - @width)
  for row in reverse 0..@side {
    start = row * @width
    (low, high) = (plane[start / bed_width], plane[(start + @width - 1) / bed_width])
    skipped = start % bed_width
    for bed in 0..beds {
      plane[row][bed] = ((low[bed] >> skipped) | ((high[bed] <<% 1) <<% (63 - skipped))) & columns
    }
  }
}

// Marks the spots where an odd number of tunnels meet.
pub simd fn Field.find_hills(self, tunnels: Edges<room>, edit hills: Plane<room>) {
  for row in 0..@side {
    above = @row_above(row)
    for bed in 0..beds {
      east = tunnels.east[row][bed]
      hills[row][bed] =
        east ^ @shift_east(east) ^ tunnels.south[row][bed] ^ tunnels.south[above][bed]
    }
  }
}

// Gives each of the first `count` gardens the verdict that Tunnels.verdict would.
pub inline fn Field.judge(self, tunnels: Edges<room>, count: Int, report: fn(Verdict)) {
  (hills, east_crossings) = @fold_rows(tunnels)
  columns = u64.max_value() >> (bed_width - @side)
  for garden in 0..count {
    (bed, first) = @locate(garden)
    east_west = (east_crossings[bed] >> (first + @side - 1)) & 1 == 1
    north_south = ((tunnels.south[@side - 1][bed] >> first) & columns).count_ones() % 2 == 1
    has_hills = (hills[bed] >> first) & columns != 0
    report(if has_hills { :hills_left } else { loop_verdict(east_west, north_south) })
  }
}

// Returns the columns that have a hill, and those that an odd number of tunnels leave to the east.
simd fn Field.fold_rows(self, tunnels: Edges<room>) -> (Row, Row) {
  var hills = [u64(0); beds], east_crossings = [u64(0); beds]
  for row in 0..@side {
    above = @row_above(row)
    for bed in 0..beds {
      east = tunnels.east[row][bed]
      hills[bed] |= east ^ @shift_east(east) ^ tunnels.south[row][bed] ^ tunnels.south[above][bed]
      east_crossings[bed] ^= east
    }
  }

  (hills, east_crossings)
}
