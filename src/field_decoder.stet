// The union-find decoder for a whole field. It's told only where the hills are, and gives each
// garden the same repair as Decoder, which is the plain version that the game uses.
import ./field { Edges, Field, Plane, beds, empty_plane }
import ./growth { Growth }

// One FieldDecoder can be used for many fields, and keeps its memory between them.
pub type FieldDecoder { field: Field, growth: Box<Growth>, forest: Edges = Edges {} }

pub fn FieldDecoder.new(field: Field) -> FieldDecoder {
  FieldDecoder { field, growth: Growth.boxed(field) }
}

// Clears the hills, and replaces `repair` with the edges that it flipped to do so.
pub fn FieldDecoder.decode(edit self, edit hills: Plane, edit repair: Edges) {
  for bed in 0..beds { @growth.grow_forest(hills, bed, edit @forest) }
  repair.clear(@field)
  peel(@field, edit @forest, edit hills, edit repair)
}

// Takes the forest apart, a row's leaves at a time. If a leaf has a hill, flipping its edge moves
// the hill inward. Only one repair lies within a forest, so the order makes no difference.
simd fn peel(field: Field, edit forest: Edges, edit hills: Plane, edit repair: Edges) {
  // Each pair of sweeps takes a leaf from every tree. So this is enough, and a hill that was still
  // left would be found by the judge.
  for _ in 0..field.side * field.side {
    if not sweep(field, true, edit forest, edit hills, edit repair) { return }
    if not sweep(field, false, edit forest, edit hills, edit repair) { return }
  }
}

// Goes through the rows in one direction, and peels the leaves that hang sideways or from the row
// ahead. Returns whether any hill is left.
inline fn sweep(
  field: Field,
  is_southward: Bool,
  edit forest: Edges,
  edit hills: Plane,
  edit repair: Edges,
) -> Bool {
  bottom = field.side - 1
  var behind = forest.south[bottom], arriving = [u64(0); beds], left = [u64(0); beds]
  for step in 0..field.side {
    row = if is_southward { step } else { bottom - step }
    edge_row = if is_southward { row } else { field.row_above(row) }
    var east = forest.east[row], ahead = forest.south[edge_row], here = hills[row]
    var east_flips = repair.east[row], ahead_flips = repair.south[edge_row]
    for bed in 0..beds {
      here[bed] ^= arriving[bed]
      sideways = ~(behind[bed] | ahead[bed]) & (east[bed] ^ field.shift_east(east[bed]))
      moving = sideways & here[bed]
      flips = east[bed] & (moving | field.shift_west(moving))
      east[bed] &= ~(sideways | field.shift_west(sideways))
      here[bed] ^= flips ^ field.shift_east(flips)
      east_flips[bed] |= flips

      leaves = ahead[bed] & ~(behind[bed] | east[bed] | field.shift_east(east[bed]))
      arriving[bed] = leaves & here[bed]
      ahead[bed] ^= leaves
      here[bed] ^= arriving[bed]
      ahead_flips[bed] |= arriving[bed]
      left[bed] |= here[bed]
    }

    (forest.east[row], forest.south[edge_row], hills[row]) = (east, ahead, here)
    (repair.east[row], repair.south[edge_row]) = (east_flips, ahead_flips)
    behind = ahead
  }

  first_row = if is_southward { 0 } else { bottom }
  var any: u64 = 0
  for bed in 0..beds {
    hills[first_row][bed] ^= arriving[bed]
    any |= left[bed] | arriving[bed]
  }

  any != 0
}
