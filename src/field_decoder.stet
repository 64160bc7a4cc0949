// The union-find decoder for a whole field. It's told only where the hills are, and gives each
// garden the same repair as Decoder, which is the plain version that the game uses.
import ./field { Edges, Field, Plane, beds, empty_plane }
import ./growth { Growth }

// One FieldDecoder can be used for many fields, and keeps its memory between them.
pub type FieldDecoder { field: Field, growth: Box<Growth>, forest: Edges = Edges {} }

pub fn FieldDecoder.new(field: Field) -> FieldDecoder {
  FieldDecoder { field, growth: Growth.boxed(field) }
}

// Clears the hills, and replaces `repair` with the edges that it flipped to do so.
pub fn FieldDecoder.decode(edit self, edit hills: Plane, edit repair: Edges) {
  for bed in 0..beds { @growth.grow_forest(hills, bed, edit @forest) }
  repair.clear(@field)
  peel(@field, edit @forest, edit hills, edit repair)
}

// Takes the forest apart, a row's leaves at a time. If a leaf has a hill, flipping its edge moves
// the hill inward. Only one repair lies within a forest, so the order makes no difference.
simd fn peel(field: Field, edit forest: Edges, edit hills: Plane, edit repair: Edges) {
  loop {
    var peeled = [u64(0); beds]
    for row in 0..field.side {
      (above, below) = (field.row_above(row), field.row_below(row))
      for bed in 0..beds {
        var east = forest.east[row][bed], here = hills[row][bed]
        (north, south) = (forest.south[above][bed], forest.south[row][bed])
        leaves = east & ~(field.shift_east(east) | north | south)
        flips = leaves & here
        east ^= leaves
        here ^= flips ^ field.shift_east(flips)
        south_leaves = south & ~(east | field.shift_east(east) | north)
        south_flips = south_leaves & here
        forest.east[row][bed] = east
        forest.south[row][bed] = south ^ south_leaves
        hills[row][bed] = here ^ south_flips
        hills[below][bed] ^= south_flips
        repair.east[row][bed] |= flips
        repair.south[row][bed] |= south_flips
        peeled[bed] |= leaves | south_leaves
      }
    }

    for row in reverse 0..field.side {
      above = field.row_above(row)
      for bed in 0..beds {
        var east = forest.east[row][bed], here = hills[row][bed]
        (north, south) = (forest.south[above][bed], forest.south[row][bed])
        leaves = field.shift_east(east) & ~(east | north | south)
        flips = field.shift_west(leaves & here)
        east ^= field.shift_west(leaves)
        here ^= (leaves & here) ^ flips
        north_leaves = north & ~(east | field.shift_east(east) | south)
        north_flips = north_leaves & here
        forest.east[row][bed] = east
        forest.south[above][bed] = north ^ north_leaves
        hills[row][bed] = here ^ north_flips
        hills[above][bed] ^= north_flips
        repair.east[row][bed] |= flips
        repair.south[above][bed] |= north_flips
        peeled[bed] |= leaves | north_leaves
      }
    }

    if peeled.all(bits => bits == 0) { return }
  }
}
