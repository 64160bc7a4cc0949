// Digs the gardens of a field, eight at a time. Garden number n gets just the tunnels that
// Tunnels.dig_at_random would dig with `random.stream(seed, n)`.
import random
import ./field { Column, Edges, Field, Row, beds }
import ./tunnels { Percent }

// The state of a `random.Rng`, which is xoshiro256**, for each bed.
type Generators { a: Row, b: Row, c: Row, d: Row }

inline fn Generators.new(seed: u64, first_number: Int) -> Generators {
  var all = Generators { a: [0; beds], b: [0; beds], c: [0; beds], d: [0; beds] }
  for bed in 0..beds {
    (all.a[bed], all.b[bed], all.c[bed], all.d[bed]) =
      random.stream(seed, first_number + bed).stand_in()
  }

  all
}

inline fn Generators.next(edit self) -> Row {
  var draws = [u64(0); beds]
  for bed in 0..beds {
    (a, b, c, d) = (@a[bed], @b[bed], @c[bed], @d[bed])
    draws[bed] = (b *% 5).rotate_left(7) *% 9
    @a[bed] = a ^ d ^ b
    @b[bed] = b ^ c ^ a
    @c[bed] = c ^ a ^ (b <<% 17)
    @d[bed] = (d ^ b).rotate_left(45)
  }

  draws
}

// `Rng.below(100)` is the part of draw * 100 above its low 64 bits. But to keep its answers equally
// likely, it draws again if those low bits are less than this, which is 2^64 % 100.
const least_fair_remainder = 16

// Returns the largest draw that digs an edge. At 0% that's 0, which is always drawn again.
fn last_digging_draw(moles: Percent) -> u64 { u64(max((i128(moles) << 64) - 1, 0) / 100) }

// Replaces the tunnels with those of the gardens from `first_number` on.
pub fn dig(field: Field, seed: u64, first_number: Int, moles: Percent, edit tunnels: Edges) {
  tunnels.clear(field)
  for garden in 0..field.garden_count() by beds {
    (_, column) = field.locate(garden)
    number = first_number + garden
    if not dig_together(field, seed, number, last_digging_draw(moles), column, edit tunnels) {
      dig_in_turn(field, seed, number, moles, column, edit tunnels)
    }
  }
}

// Digs one garden in each bed. Returns false, having dug nothing that can be used, if a draw may
// have been an unfair one. Only 32 bits are tested, so that's about one draw in 2^28.
simd fn dig_together(
  field: Field,
  seed: u64,
  first_number: Int,
  last_draw: u64,
  first_column: Column,
  edit tunnels: Edges,
) -> Bool {
  var generators = Generators.new(seed, first_number), least = [u64.max_value(); beds]
  for row in 0..field.side {
    var east = tunnels.east[row], south = tunnels.south[row], bit = [u64(1) << first_column; beds]
    for _ in 0..field.side {
      for_east = generators.next()
      for_south = generators.next()
      for bed in 0..beds {
        east[bed] = if for_east[bed] <= last_draw { east[bed] | bit[bed] } else { east[bed] }
        south[bed] = if for_south[bed] <= last_draw { south[bed] | bit[bed] } else { south[bed] }
        least[bed] = min(least[bed], min(remainder(for_east[bed]), remainder(for_south[bed])))
        bit[bed] = bit[bed] <<% 1
      }
    }

    tunnels.east[row] = east
    tunnels.south[row] = south
  }

  least.all(low_bits => low_bits >= least_fair_remainder)
}

// Returns the low 32 bits of draw * 100.
inline fn remainder(draw: u64) -> u64 { ((draw & 0xffff_ffff) * 100) & 0xffff_ffff }

// Does the same with an Rng for each garden, so it's right for any draws.
fn dig_in_turn(
  field: Field,
  seed: u64,
  first_number: Int,
  moles: Percent,
  first_column: Column,
  edit tunnels: Edges,
) {
  for bed in 0..beds {
    var rng = random.stream(seed, first_number + bed)
    for row in 0..field.side {
      for column in first_column..first_column + field.side {
        set_bit(edit tunnels.east[row][bed], column, rng.below(100) < moles)
        set_bit(edit tunnels.south[row][bed], column, rng.below(100) < moles)
      }
    }
  }
}

fn set_bit(edit bits: u64, column: Column, is_set: Bool) {
  bits = (bits & ~(u64(1) << column)) | (u64(Int(is_set)) << column)
}
