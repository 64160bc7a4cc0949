// The forests of a whole field, as bits. This has the parts of the decoder that are the same at
// every spot, and so can be done for all beds at once: planning the first round, and peeling.
import ../practice/field { Edges, Field, Plane, beds, empty_plane }

// `begin` leaves the planes packed, as by Field.pack. A Growth then completes each bed's edges.
pub data Forest<room> {
  hills: Plane<room> = empty_plane<room>(),

  // The hills that are still alone at their turn in the first round, and take in a neighbor that's
  // alone too. That's about half of the round's merges, and they need no search.
  takes_west: Plane<room> = empty_plane<room>(),
  takes_north: Plane<room> = empty_plane<room>(),

  // Each edge is marked at the end that it's met from. At first these are the round's other edges.
  east: Plane<room> = empty_plane<room>(),
  south: Plane<room> = empty_plane<room>(),
  west: Plane<room> = empty_plane<room>(),
  north: Plane<room> = empty_plane<room>(),
}

// In the first round each hill grows by half an edge, so it merges with the hills beside it.
// Decoder takes them from the last spot to the first, so it meets each edge going west or north,
// unless the edge is on a seam.
pub simd fn Forest.begin(edit self, field: Field<room>, hills: Plane<room>) {
  bottom = field.side - 1
  for row in 0..field.side {
    (above, below) = (field.row_above(row), field.row_below(row))
    if_top = if row == 0 { u64.max_value() } else { 0 }
    if_second = if row == 1 { u64.max_value() } else { 0 }
    if_bottom = if row == bottom { u64.max_value() } else { 0 }
    for bed in 0..beds {
      (here, over, under) = (hills[row][bed], hills[above][bed], hills[below][bed])

      // A pair is a hill and one to its east. One that's on top of another would close a cycle.
      pairs = here & field.shift_west(here) & ~(under & field.shift_west(under) & ~if_bottom)
      east = pairs & field.last_columns
      west = (pairs ^ east) <<% 1
      north = here & over & ~if_top

      // These spots are merged from another row or across a seam, before they look west or north.
      merged = under | (over & if_top) | east | field.shift_east(east)
      alone = ~(merged | pairs | (west & (merged <<% 1)))
      takes_west = west & alone
      takes_north = north & alone & ~(hills[bottom][bed] & if_second)

      @hills[row][bed] = here
      @takes_west[row][bed] = takes_west
      @takes_north[row][bed] = takes_north
      @east[row][bed] = east
      @south[row][bed] = here & under & if_bottom
      @west[row][bed] = west ^ takes_west
      @north[row][bed] = north ^ takes_north
    }
  }

  field.pack(edit @hills)
  field.pack(edit @takes_west)
  field.pack(edit @takes_north)
  field.pack(edit @east)
  field.pack(edit @south)
  field.pack(edit @west)
  field.pack(edit @north)
}

// Unpacks the edges, and leaves them all in `east` and `south`, as in Edges.
pub simd fn Forest.finish(edit self, field: Field<room>) {
  field.unpack(edit @east)
  field.unpack(edit @south)
  field.unpack(edit @west)
  field.unpack(edit @north)
  for row in 0..field.side {
    north = @north[field.row_below(row)]
    for bed in 0..beds {
      @east[row][bed] |= field.shift_west(@west[row][bed])
      @south[row][bed] |= north[bed]
    }
  }
}

// Takes a finished forest apart, a row's leaves at a time. If a leaf has a hill, flipping its edge
// moves the hill inward. Only one repair lies within a forest, so the order makes no difference.
pub simd fn Forest.peel(
  edit self,
  field: Field<room>,
  edit hills: Plane<room>,
  edit repair: Edges<room>,
) {
  repair.clear(field)

  // Each pair of sweeps takes a leaf from every tree. So this is enough, and a hill that was still
  // left would be found by FieldDecoder.decode.
  for _ in 0..field.side * field.side {
    if not @sweep(field, true, edit hills, edit repair) { return }
    if not @sweep(field, false, edit hills, edit repair) { return }
  }
}

// Goes through the rows in one direction, and peels the leaves that hang sideways or from the row
// ahead. Returns whether any hill is left.
inline fn Forest.sweep(
  edit self,
  field: Field<room>,
  is_southward: Bool,
  edit hills: Plane<room>,
  edit repair: Edges<room>,
) -> Bool {
  bottom = field.side - 1
  var behind = @south[bottom], arriving = [u64(0); beds], left = [u64(0); beds]
  for step in 0..field.side {
    row = if is_southward { step } else { bottom - step }
    edge_row = if is_southward { row } else { field.row_above(row) }
    var east = @east[row], ahead = @south[edge_row], here = hills[row]
    var east_flips = repair.east[row], ahead_flips = repair.south[edge_row]
    for bed in 0..beds {
      here[bed] ^= arriving[bed]
      sideways = ~(behind[bed] | ahead[bed]) & (east[bed] ^ field.shift_east(east[bed]))
      moving = sideways & here[bed]
      flips = east[bed] & (moving | field.shift_west(moving))
      east[bed] &= ~(sideways | field.shift_west(sideways))
      here[bed] ^= flips ^ field.shift_east(flips)
      east_flips[bed] |= flips

      leaves = ahead[bed] & ~(behind[bed] | east[bed] | field.shift_east(east[bed]))
      arriving[bed] = leaves & here[bed]
      ahead[bed] ^= leaves
      here[bed] ^= arriving[bed]
      ahead_flips[bed] |= arriving[bed]
      left[bed] |= here[bed]
    }

    (@east[row], @south[edge_row], hills[row]) = (east, ahead, here)
    (repair.east[row], repair.south[edge_row]) = (east_flips, ahead_flips)
    behind = ahead
  }

  first_row = if is_southward { 0 } else { bottom }
  var any: u64 = 0
  for bed in 0..beds {
    hills[first_row][bed] ^= arriving[bed]
    any |= left[bed] | arriving[bed]
  }

  any != 0
}
