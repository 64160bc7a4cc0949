// Why a field's words give each garden the hills and the verdict that plain counts do.
part of field

spec fn is_applied_above<room>(
  row: Int,
  plane: Plane<room>,
  before: Plane<room>,
  flips: Plane<room>,
) -> Bool {
  every each in 0..room {
    every bed in 0..beds {
      plane[each][bed]
        == if each < row { before[each][bed] ^ flips[each][bed] } else { before[each][bed] }
    }
  }
}

// The columns that have a hill in the first rows.
spec fn hill_columns<room>(field: Field<room>, tunnels: Edges<room>, bed: Bed, rows: Int) -> u64 {
  require 0 <= rows <= field.side

  if rows == 0 { return 0 }
  hill_columns(field, tunnels, bed, rows - 1) | field.hills_in_row(tunnels, rows - 1, bed)
}

// The columns that have an odd number of marks in the first rows.
spec fn odd_columns<room>(plane: Plane<room>, bed: Bed, rows: Int) -> u64 {
  require 0 <= rows <= room

  if rows == 0 { 0 } else { odd_columns(plane, bed, rows - 1) ^ plane[rows - 1][bed] }
}

proof fn garden_fits<room>(field: Field<room>, garden: Int, column: Int) {
  require 0 <= garden < field.garden_count(), 0 <= column < field.side
  claim 0 <= garden / beds * field.side <= bed_width - field.side
  claim (garden / beds * field.side + column) % field.side == column
}

proof fn row_has_the_true_hill<room>(
  field: Field<room>,
  tunnels: Edges<room>,
  garden: Int,
  row: Int,
  column: Int,
) {
  require 0 <= garden < field.garden_count(), 0 <= row < field.side, 0 <= column < field.side
  claim has_bit(
    field.hills_in_row(tunnels, row, garden % beds),
    garden / beds * field.side + column,
  ) == field.has_hill(tunnels, garden, row, column)

  garden_fits(field, garden, column)
}

proof fn rows_have_the_true_hills<room>(field: Field<room>, tunnels: Edges<room>) {
  claim every garden in 0..field.garden_count() {
    every row in 0..field.side {
      every column in 0..field.side {
        has_bit(
          field.hills_in_row(tunnels, row, garden % beds),
          garden / beds * field.side + column,
        ) == field.has_hill(tunnels, garden, row, column)
      }
    }
  } by {
    row_has_the_true_hill(field, tunnels, garden, row, column)
  }
}

proof fn hill_columns_have_the_hills<room>(
  field: Field<room>,
  tunnels: Edges<room>,
  garden: Int,
  column: Int,
  rows: Int,
) {
  require 0 <= garden < field.garden_count(), 0 <= rows <= field.side, 0 <= column < field.side
  claim has_bit(
    hill_columns(field, tunnels, garden % beds, rows),
    garden / beds * field.side + column,
  ) == any row in 0..rows { field.has_hill(tunnels, garden, row, column) }

  if rows > 0 {
    hill_columns_have_the_hills(field, tunnels, garden, column, rows - 1)
    row_has_the_true_hill(field, tunnels, garden, rows - 1, column)
  }
}

proof fn odd_columns_count_marks<room>(
  field: Field<room>,
  plane: Plane<room>,
  garden: Int,
  rows: Int,
) {
  require 0 <= garden < field.garden_count(), 0 <= rows <= field.side
  claim has_bit(
    odd_columns(plane, garden % beds, rows),
    garden / beds * field.side + field.side - 1,
  )
    == (range_list(0, rows).count(row => field.is_marked(plane, garden, row, field.side - 1)) % 2
      == 1)

  if rows > 0 { odd_columns_count_marks(field, plane, garden, rows - 1) }
}

proof fn cut_out_keeps_a_bit<room>(field: Field<room>, bits: u64, first: Column, k: Int) {
  require 0 <= k < bed_width
  claim has_bit(field.cut_out(bits, first), k)
    == (k < field.side and has_bit(bits, first + k)) by bits
}

proof fn cut_out_counts_marks<room>(
  field: Field<room>,
  plane: Plane<room>,
  garden: Int,
  columns: Int,
) {
  require 0 <= garden < field.garden_count(), 0 <= columns <= bed_width
  require 0 <= garden / beds * field.side < bed_width
  claim count_ones(
    field.cut_out(plane[field.side - 1][garden % beds], garden / beds * field.side),
    columns,
  )
    == range_list(0, min(columns, field.side))
      .count(column => field.is_marked(plane, garden, field.side - 1, column))

  if columns > 0 {
    cut_out_counts_marks(field, plane, garden, columns - 1)
    cut_out_keeps_a_bit(
      field,
      plane[field.side - 1][garden % beds],
      garden / beds * field.side,
      columns - 1,
    )
  }
}

proof fn cut_out_finds_hills<room>(field: Field<room>, tunnels: Edges<room>, garden: Int) {
  require 0 <= garden < field.garden_count(), 0 <= garden / beds * field.side < bed_width

  spec first = garden / beds * field.side
  spec columns = hill_columns(field, tunnels, garden % beds, field.side)
  claim (field.cut_out(columns, first) == 0) == field.is_clear(tunnels, garden)

  prove every k in 0..bed_width {
    has_bit(field.cut_out(columns, first), k)
      == (k < field.side and any row in 0..field.side { field.has_hill(tunnels, garden, row, k) })
  } by {
    if k < field.side {
      hill_columns_have_the_hills(field, tunnels, garden, k, field.side)
    }
  }
}

proof fn survey_gives_the_plain_verdict<room>(
  field: Field<room>,
  tunnels: Edges<room>,
  survey: Survey,
  garden: Int,
) {
  require 0 <= garden < field.garden_count()
  require survey.hills[garden % beds] == hill_columns(field, tunnels, garden % beds, field.side)
  require survey.east_crossings[garden % beds]
    == odd_columns(tunnels.east, garden % beds, field.side)
  require survey.south_crossings[garden % beds] == tunnels.south[field.side - 1][garden % beds]
  claim field.verdict(survey, garden) == field.plain_verdict(tunnels, garden)

  cut_out_finds_hills(field, tunnels, garden)
  odd_columns_count_marks(field, tunnels.east, garden, field.side)
  cut_out_counts_marks(field, tunnels.south, garden, bed_width)
  crossings = field.cut_out(survey.south_crossings[garden % beds], garden / beds * field.side)
  prove crossings.count_ones() == count_ones(crossings, 64)
}

proof fn hills_agree<room>(
  field: Field<room>,
  tunnels: Edges<room>,
  garden: Int,
  plain: Tunnels,
  spot: Int,
) {
  require field.holds(tunnels, garden, plain), 0 <= spot < plain.torus.spot_count()
  claim plain.has_hill(spot)
    == field.has_hill(tunnels, garden, spot / field.side, spot % field.side)

  (row, column) = (spot / field.side, spot % field.side)
  (west, north) = (plain.torus.step(spot, :west), plain.torus.step(spot, :north))
  prove 0 <= row < field.side
  prove west / field.side == row
    and west % field.side == if column == 0 { field.side - 1 } else { column - 1 }
  prove north % field.side == column
    and north / field.side == if row == 0 { field.side - 1 } else { row - 1 }
  prove plain.leaves(spot, :west) == plain.leaves(west, :east)
  prove plain.leaves(spot, :north) == plain.leaves(north, :south)
}

proof fn verdicts_agree<room>(
  field: Field<room>,
  tunnels: Edges<room>,
  garden: Int,
  plain: Tunnels,
) {
  require field.holds(tunnels, garden, plain)
  claim field.agrees_with(tunnels, garden, plain)

  last = field.side - 1
  prove every spot in 0..plain.torus.spot_count() {
    plain.has_hill(spot) == field.has_hill(tunnels, garden, spot / field.side, spot % field.side)
  } by {
    hills_agree(field, tunnels, garden, plain, spot)
  }

  prove every row in 0..field.side {
    every column in 0..field.side {
      plain.has_hill(plain.torus.spot_at(column, row))
        == field.has_hill(tunnels, garden, row, column)
    }
  }

  prove (plain.verdict() != :hills_left) == field.is_clear(tunnels, garden)

  count_same(
    range_list(0, field.side),
    row => crosses_east(plain, row),
    row => field.is_marked(tunnels.east, garden, row, last),
  )
  count_same(
    range_list(0, field.side),
    column => crosses_south(plain, column),
    column => field.is_marked(tunnels.south, garden, last, column),
  )
}

proof fn row_has_the_gardens_edge<room>(
  field: Field<room>,
  gardens: [Tunnels],
  garden: Int,
  spot: Int,
  way: Direction,
) {
  require 0 <= garden < field.garden_count(), gardens.size == field.garden_count()
  require every plain in gardens { plain.torus.side == field.side }
  require 0 <= spot < field.side * field.side

  spec row = spot / field.side
  spec k = garden / beds * field.side + spot % field.side
  claim 0 <= row < field.side
  claim has_bit(field.row_of(gardens, row, garden % beds, way), k)
    == gardens[garden].leaves(spot, way)
}

pub proof fn plain_repair_has_the_hills<room>(
  field: Field<room>,
  repair: Edges<room>,
  hills: Plane<room>,
  garden: Int,
  plain: Tunnels,
  row: Int,
  column: Int,
) {
  require field.holds(repair, garden, plain), 0 <= row < field.side, 0 <= column < field.side
  require every spot in 0..plain.torus.spot_count() {
    plain.has_hill(spot) == field.is_marked(hills, garden, spot / field.side, spot % field.side)
  }

  claim field.is_marked(hills, garden, row, column) == field.has_hill(repair, garden, row, column)

  hills_agree(field, repair, garden, plain, plain.torus.spot_at(column, row))
}

// A repair that makes the same hills as the tunnels leaves none.
pub proof fn hills_cancel<room>(
  field: Field<room>,
  hills: Plane<room>,
  tunnels: Edges<room>,
  repair: Edges<room>,
  ground: Edges<room>,
) {
  require field.are_hills_of(tunnels, hills), field.are_hills_of(repair, hills)
  require field.is_xor_of(ground.east, tunnels.east, repair.east)
  require field.is_xor_of(ground.south, tunnels.south, repair.south)
  claim every garden in 0..field.garden_count() { field.is_clear(ground, garden) }

  marks_add_up(field, ground.east, tunnels.east, repair.east)
  marks_add_up(field, ground.south, tunnels.south, repair.south)
  prove every garden in 0..field.garden_count() {
    every row in 0..field.side {
      every column in 0..field.side { not field.has_hill(ground, garden, row, column) }
    }
  } by {
    prove field.is_marked(hills, garden, row, column)
      == field.has_hill(tunnels, garden, row, column)
  }
}

proof fn marks_add_up<room>(
  field: Field<room>,
  plane: Plane<room>,
  a: Plane<room>,
  b: Plane<room>,
) {
  require field.is_xor_of(plane, a, b)
  claim every garden in 0..field.garden_count() {
    every row in 0..field.side {
      every column in 0..field.side {
        field.is_marked(plane, garden, row, column)
          == (field.is_marked(a, garden, row, column) != field.is_marked(b, garden, row, column))
      }
    }
  }
}
