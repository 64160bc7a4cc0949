// Many small gardens, stored as bits so that practice can work on all of them at once.
//
// A bed has as many gardens side by side as fit in 64 columns, so each of its rows is a u64. A
// field has eight beds, so each of its rows is a vector. Gardens are numbered across the beds
// first.
part proofs/field

import masks
import ../garden/torus { Direction, Spot, min_side }
import ../garden/tunnels { Tunnels, Verdict, crosses_east, crosses_south, loop_verdict }

pub const bed_width = 64
pub const beds = 8

pub type BedSide = Int where min_side <= it <= bed_width
pub type Bed = Int where 0 <= it < beds
pub type Column = Int where 0 <= it < bed_width

// A Plane has a bit for each spot. Only as many of its rows are used as a garden has.
pub type Row = [u64; beds]
pub type Plane<room> = [Row; room]

pub inline fn empty_plane<room>() -> Plane<room> { [[0; beds]; room] }

// A set of edges, as Tunnels is for one garden. Each spot has the edges to its east and its south.
pub data Edges<room> {
  east: Plane<room> = empty_plane<room>(),
  south: Plane<room> = empty_plane<room>(),
}

pub fn Edges.clear(edit self, field: Field<room>) {
  @east[..field.side].fill([0; beds])
  @south[..field.side].fill([0; beds])
}

// Flips every edge of the repair.
pub simd fn Edges.apply(edit self, field: Field<room>, repair: Edges<room>) {
  claim field.is_xor_of(@east, old @east, repair.east)
  claim field.is_xor_of(@south, old @south, repair.south)

  for row in 0..field.side {
    // The prover can find these by itself, but takes half a minute.
    invariant is_applied_above(row, @east, old @east, repair.east)
    invariant is_applied_above(row, @south, old @south, repair.south)

    for bed in 0..beds {
      @east[row][bed] ^= repair.east[row][bed]
      @south[row][bed] ^= repair.south[row][bed]
    }
  }
}

// A Field<room> and all that goes with it have room for beds with as many spots as a garden of that
// side. This much is enough for most small gardens, and takes half of the memory that `bed_width`
// does.
pub const small_room = 36

pub fn has_room(room: BedSide, side: BedSide) -> Bool { side * used_width(side) <= room * room }

fn used_width(side: BedSide) -> BedSide { bed_width / side * side }

type FieldSide<room> = Int where min_side <= it <= min(room, bed_width)

pub type Field<room> {
  pub readonly side: FieldSide<room>,
  pub readonly width: BedSide,     // How many of a bed's columns are used.
  pub readonly last_columns: u64,  // A bit for each garden of a bed.
  starts: u64,                     // Where each garden starts, and where the unused columns do.
}
  claim every k in 0..bed_width { has_bit(@last_columns, k) == (k % @side == @side - 1) }
  claim every k in 0..bed_width { has_bit(@starts, k) == (k % @side == 0) }

pub fn Field.new<room>(side: BedSide) -> Field<room> {
  require has_room(room, side)
  claim result.side == side

  Field {
    side,
    width: used_width(side),
    last_columns: masks.bitmask_x64(column => column % side == side - 1),
    starts: masks.bitmask_x64(column => column % side == 0),
  }
}

pub fn gardens_per_field(side: BedSide) -> Int { beds * (bed_width / side) }
pub fn Field.garden_count(self) -> Int { gardens_per_field(@side) }

// Returns a garden's bed and its first column there.
pub fn Field.locate(self, garden: Int) -> (Bed, Column) {
  require 0 <= garden < @garden_count()

  (garden % beds, garden / beds * @side)
}

// Moves each bit of a bed's row to the next spot, around its own garden.
pub inline fn Field.shift_east(self, bits: u64) -> u64 {
  blend(bits <<% 1, bits >> (@side - 1), @starts)
}

pub inline fn Field.shift_west(self, bits: u64) -> u64 {
  blend(bits >> 1, bits <<% (@side - 1), @last_columns)
}

// Takes b's bits where the mask is set, and a's elsewhere. Written this way, it's one instruction.
inline fn blend(a: u64, b: u64, mask: u64) -> u64 { a ^ ((a ^ b) & mask) }

pub inline fn Field.row_above(self, row: Int) -> Int {
  if row == 0 { @side - 1 } else { row - 1 }
}

pub inline fn Field.row_below(self, row: Int) -> Int {
  if row == @side - 1 { 0 } else { row + 1 }
}

// How many rows a packed plane has.
pub inline fn Field.packed_rows(self) -> Int {
  claim 1 <= result <= bed_width

  (@side * @width).ceil_div(bed_width)
}

// Closes up the unused columns, so that a bed's bits are numbered `row * width + column`.
pub simd fn Field.pack(self, edit plane: Plane<room>) {
  var pending = [u64(0); beds], filled: Column = 0, count = 0
  for row in 0..@side {
    bits = plane[row]
    for bed in 0..beds { pending[bed] |= bits[bed] <<% filled }
    plane[count] = pending
    if filled + @width >= bed_width {
      for bed in 0..beds { pending[bed] = (bits[bed] >> 1) >> (bed_width - 1 - filled) }
      count += 1
    }

    filled = (filled + @width) % bed_width
  }

  if filled > 0 { plane[count] = pending }
}

pub simd fn Field.unpack(self, edit plane: Plane<room>) {
  columns = u64.max_value() >> (bed_width - @width)
  for row in reverse 0..@side {
    start = row * @width
    (low, high) = (plane[start / bed_width], plane[(start + @width - 1) / bed_width])
    skipped = start % bed_width
    for bed in 0..beds {
      plane[row][bed] = ((low[bed] >> skipped) | ((high[bed] <<% 1) <<% (63 - skipped))) & columns
    }
  }
}

// Marks the spots where an odd number of tunnels meet.
pub simd fn Field.find_hills(self, tunnels: Edges<room>, edit hills: Plane<room>) {
  claim @are_hills_of(tunnels, hills)

  for row in 0..@side {
    invariant every done in 0..row {
      every bed in 0..beds { hills[done][bed] == @hills_in_row(tunnels, done, bed) }
    }

    for bed in 0..beds { hills[row][bed] = @hills_in_row(tunnels, row, bed) }
  }

  proof rows_have_the_true_hills(self, tunnels)
}

// Returns whether the tunnels make just these hills.
pub simd fn Field.has_hills(self, tunnels: Edges<room>, hills: Plane<room>) -> Bool {
  claim if result { @are_hills_of(tunnels, hills) }

  var wrong = [u64(0); beds]
  for row in 0..@side {
    invariant every done in 0..row {
      every bed in 0..beds {
        wrong[bed] != 0 or hills[done][bed] == @hills_in_row(tunnels, done, bed)
      }
    }

    for bed in 0..beds {
      wrong[bed] |= hills[row][bed] ^ @hills_in_row(tunnels, row, bed)
    }
  }

  proof rows_have_the_true_hills(self, tunnels)
  wrong.all(bits => bits == 0)
}

inline fn Field.hills_in_row(self, tunnels: Edges<room>, row: Int, bed: Bed) -> u64 {
  require 0 <= row < @side

  east = tunnels.east[row][bed]
  east ^ @shift_east(east) ^ tunnels.south[row][bed] ^ tunnels.south[@row_above(row)][bed]
}

// What the judge needs to know of each column: whether it has a hill, whether an odd number of
// tunnels leave it to the east, and whether one leaves its last row to the south.
pub type Survey { hills: Row, east_crossings: Row, south_crossings: Row }

pub simd fn Field.survey(self, tunnels: Edges<room>) -> Survey {
  claim every garden in 0..@garden_count() {
    @verdict(result, garden) == @plain_verdict(tunnels, garden)
  }

  var hills = [u64(0); beds], east_crossings = [u64(0); beds]
  for row in 0..@side {
    invariant every bed in 0..beds { hills[bed] == hill_columns(self, tunnels, bed, row) }
    invariant every bed in 0..beds { east_crossings[bed] == odd_columns(tunnels.east, bed, row) }

    for bed in 0..beds {
      hills[bed] |= @hills_in_row(tunnels, row, bed)
      east_crossings[bed] ^= tunnels.east[row][bed]
    }
  }

  survey = Survey { hills, east_crossings, south_crossings: tunnels.south[@side - 1] }
  prove every garden in 0..@garden_count() {
    @verdict(survey, garden) == @plain_verdict(tunnels, garden)
  } by {
    survey_gives_the_plain_verdict(self, tunnels, survey, garden)
  }

  survey
}

pub inline fn Field.verdict(self, survey: Survey, garden: Int) -> Verdict {
  require 0 <= garden < @garden_count()

  (bed, first) = @locate(garden)
  east_west = (survey.east_crossings[bed] >> (first + @side - 1)) & 1 == 1
  north_south = @cut_out(survey.south_crossings[bed], first).count_ones() % 2 == 1
  has_hills = @cut_out(survey.hills[bed], first) != 0
  if has_hills { :hills_left } else { loop_verdict(east_west, north_south) }
}

// Returns one garden's part of a bed's row.
inline fn Field.cut_out(self, bits: u64, first: Column) -> u64 {
  (bits >> first) & (u64.max_value() >> (bed_width - @side))
}

// Returns one garden's marked spots, in order.
pub fn Field.list_spots(self, plane: Plane<room>, garden: Int) -> List<Spot> {
  require 0 <= garden < @garden_count()
  claim every spot in 0..@side * @side {
    result.has(spot) == @is_marked(plane, garden, spot / @side, spot % @side)
  }

  (bed, first) = @locate(garden)
  List
    .filled_by(@side * @side, spot => Spot(spot))
    .filter(spot => (plane[spot / @side][bed] >> (first + spot % @side)) & 1 == 1)
}

// Plants a whole field with these gardens.
pub fn Edges.replace(edit self, field: Field<room>, gardens: [Tunnels]) {
  require gardens.size == field.garden_count(),
    every plain in gardens { plain.torus.side == field.side }
  claim every garden, plain in gardens { field.holds(self, garden, plain) }

  for row in 0..field.side {
    invariant every done in 0..row {
      every bed in 0..beds {
        @east[done][bed] == field.row_of(gardens, done, bed, :east)
          and @south[done][bed] == field.row_of(gardens, done, bed, :south)
      }
    }

    for bed in 0..beds {
      @east[row][bed] = field.row_of(gardens, row, bed, :east)
      @south[row][bed] = field.row_of(gardens, row, bed, :south)
    }
  }

  prove every garden, plain in gardens {
    every spot in 0..plain.torus.spot_count() {
      plain.leaves(spot, :east)
          == field.is_marked(@east, garden, spot / field.side, spot % field.side)
        and plain.leaves(spot, :south)
          == field.is_marked(@south, garden, spot / field.side, spot % field.side)
    }
  } by {
    row_has_the_gardens_edge(field, gardens, garden, spot, :east)
    row_has_the_gardens_edge(field, gardens, garden, spot, :south)
  }
}

fn Field.row_of(self, gardens: [Tunnels], row: Int, bed: Bed, way: Direction) -> u64 {
  require 0 <= row < @side, every plain in gardens { plain.torus.side == @side }
  claim never panics

  masks.bitmask_x64(column => {
    gardens.get(column / @side * beds + bed) is some(plain)
      and plain.leaves(row * @side + column % @side, way)
  })
}

// The rules as plain counts, for one garden of a field.

pub spec fn Field.is_marked(self, plane: Plane<room>, garden: Int, row: Int, column: Int) -> Bool {
  0 <= row < @side
    and garden >= 0
    and has_bit(plane[row][garden % beds], garden / beds * @side + column)
}

pub spec fn Field.has_hill(self, tunnels: Edges<room>, garden: Int, row: Int, column: Int) -> Bool {
  meeting = Int(@is_marked(tunnels.east, garden, row, column))
    + Int(@is_marked(tunnels.south, garden, row, column))
    + Int(@is_marked(tunnels.east, garden, row, if column == 0 { @side - 1 } else { column - 1 }))
    + Int(@is_marked(tunnels.south, garden, if row == 0 { @side - 1 } else { row - 1 }, column))
  meeting % 2 == 1
}

pub spec fn Field.are_hills_of(self, tunnels: Edges<room>, hills: Plane<room>) -> Bool {
  every garden in 0..@garden_count() {
    every row in 0..@side {
      every column in 0..@side {
        @is_marked(hills, garden, row, column) == @has_hill(tunnels, garden, row, column)
      }
    }
  }
}

// Whether a plane has the marks that are in a or in b, and not in both.
pub spec fn Field.is_xor_of(self, plane: Plane<room>, a: Plane<room>, b: Plane<room>) -> Bool {
  every row in 0..@side {
    every bed in 0..beds { plane[row][bed] == a[row][bed] ^ b[row][bed] }
  }
}

pub spec fn Field.is_clear(self, tunnels: Edges<room>, garden: Int) -> Bool {
  every row in 0..@side {
    every column in 0..@side { not @has_hill(tunnels, garden, row, column) }
  }
}

pub spec fn Field.plain_verdict(self, tunnels: Edges<room>, garden: Int) -> Verdict {
  if not @is_clear(tunnels, garden) { return :hills_left }

  along_seam = range_list(0, @side)
  east_seam = along_seam.count(row => @is_marked(tunnels.east, garden, row, @side - 1))
  south_seam = along_seam.count(column => @is_marked(tunnels.south, garden, @side - 1, column))
  loop_verdict(east_seam % 2 == 1, south_seam % 2 == 1)
}

// Whether a garden of a field has just the edges that `plain` has.
pub spec fn Field.holds(self, tunnels: Edges<room>, garden: Int, plain: Tunnels) -> Bool {
  plain.torus.side == @side and every spot in 0..plain.torus.spot_count() {
    plain.leaves(spot, :east) == @is_marked(tunnels.east, garden, spot / @side, spot % @side)
      and plain.leaves(spot, :south)
        == @is_marked(tunnels.south, garden, spot / @side, spot % @side)
  }
}

pub spec fn Field.agrees_with(self, tunnels: Edges<room>, garden: Int, plain: Tunnels) -> Bool {
  plain.verdict() == @plain_verdict(tunnels, garden) and every spot in 0..plain.torus.spot_count() {
    plain.has_hill(spot) == @has_hill(tunnels, garden, spot / @side, spot % @side)
  }
}

// In either room, a garden has the same hills and the same verdict as it would in a game.
pub proof fn fields_agree_with_games(garden: Int, plain: Tunnels) {
  claim every field: Field<small_room> {
    every tunnels: Edges<small_room> {
      if field.holds(tunnels, garden, plain) { field.agrees_with(tunnels, garden, plain) }
    }
  } by {
    verdicts_agree(field, tunnels, garden, plain)
  }

  claim every field: Field<bed_width> {
    every tunnels: Edges<bed_width> {
      if field.holds(tunnels, garden, plain) { field.agrees_with(tunnels, garden, plain) }
    }
  } by {
    verdicts_agree(field, tunnels, garden, plain)
  }
}
