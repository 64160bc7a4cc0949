// Digs the gardens of a field, eight at a time. Garden number n gets just the tunnels that
// Tunnels.dig_at_random would dig with `random.stream(seed, n)`.
import random
import ../garden/tunnels { Percent }
import ./field { Edges, Field, Plane, Row, beds, empty_plane }

// The state of a `random.Rng`, which is xoshiro256**, for each bed.
type Generators { a: Row, b: Row, c: Row, d: Row }

inline fn Generators.new(seed: u64, first_number: Int) -> Generators {
  var all = Generators { a: [0; beds], b: [0; beds], c: [0; beds], d: [0; beds] }
  for bed in 0..beds {
    (all.a[bed], all.b[bed], all.c[bed], all.d[bed]) =
      random.stream(seed, first_number + bed).stand_in()
  }

  all
}

inline fn Generators.next(edit self) -> Row {
  var draws = [u64(0); beds]
  for bed in 0..beds {
    (a, b, c, d) = (@a[bed], @b[bed], @c[bed], @d[bed])
    draws[bed] = (b *% 5).rotate_left(7) *% 9
    @a[bed] = a ^ d ^ b
    @b[bed] = b ^ c ^ a
    @c[bed] = c ^ a ^ (b <<% 17)
    @d[bed] = (d ^ b).rotate_left(45)
  }

  draws
}

// `Rng.below(100)` is the part of draw * 100 above its low 64 bits. But to keep its answers equally
// likely, it draws again if those low bits are less than this, which is 2^64 % 100.
const least_fair_remainder = 16

// Returns the largest draw that digs an edge. At 0% that's 0, which is always drawn again.
fn last_digging_draw(moles: Percent) -> u64 { u64(max((i128(moles) << 64) - 1, 0) / 100) }

// A field's tunnels at one rate.
pub type Dig<room> { moles: Percent, last_draw: u64, pub tunnels: Edges<room> = Edges<room> {} }

pub fn Dig.new<room>(moles: Percent) -> Dig<room> {
  Dig { moles, last_draw: last_digging_draw(moles) }
}

// Replaces each Dig's tunnels with those of `count` gardens from `first_number` on, and leaves the
// rest of the field empty. A garden has the same draws at every rate, so they're made just once.
pub fn dig<room>(
  field: Field<room>,
  seed: u64,
  first_number: Int,
  count: Int,
  edit digs: [Dig<room>],
) {
  if dig_together(field, seed, first_number, count, edit digs) { return }
  for edit each_dig in digs { each_dig.dig_in_turn(field, seed, first_number, count) }
}

// Digs a garden in each bed at a time. Returns false if a draw may have been an unfair one. Only 32
// bits are tested, so that's about one draw in 2^28.
simd fn dig_together<room>(
  field: Field<room>,
  seed: u64,
  first_number: Int,
  count: Int,
  edit digs: [Dig<room>],
) -> Bool {
  for edit each_dig in digs { each_dig.tunnels.clear(field) }
  var least = [u64.max_value(); beds]

  // For one row of a garden, by column.
  var east_draws = empty_plane<room>(), south_draws = empty_plane<room>()
  for garden in 0..count by beds {
    (_, first_column) = field.locate(garden)
    var first_bit = [u64(0); beds]
    for bed in 0..beds {
      first_bit[bed] = if garden + bed < count { u64(1) << first_column } else { 0 }
    }

    var generators = Generators.new(seed, first_number + garden)
    for row in 0..field.side {
      for column in 0..field.side {
        (east, south) = (generators.next(), generators.next())
        (east_draws[column], south_draws[column]) = (east, south)
        for bed in 0..beds {
          least[bed] = min(least[bed], min(remainder(east[bed]), remainder(south[bed])))
        }
      }

      for edit each_dig in digs {
        each_dig.dig_row(field, row, first_bit, east_draws, south_draws)
      }
    }
  }

  least.all(low_bits => low_bits >= least_fair_remainder)
}

inline fn Dig.dig_row(
  edit self,
  field: Field<room>,
  row: Int,
  first_bit: Row,
  east_draws: Plane<room>,
  south_draws: Plane<room>,
) {
  var east = @tunnels.east[row], south = @tunnels.south[row], bit = copy first_bit
  for column in 0..field.side {
    for bed in 0..beds {
      east[bed] = if east_draws[column][bed] <= @last_draw {
        east[bed] | bit[bed]
      } else {
        east[bed]
      }

      south[bed] = if south_draws[column][bed] <= @last_draw {
        south[bed] | bit[bed]
      } else {
        south[bed]
      }

      bit[bed] = bit[bed] <<% 1
    }
  }

  (@tunnels.east[row], @tunnels.south[row]) = (east, south)
}

// Returns the low 32 bits of draw * 100.
inline fn remainder(draw: u64) -> u64 { ((draw & 0xffff_ffff) * 100) & 0xffff_ffff }

// Does the same with an Rng for each garden, so it's right for any draws.
fn Dig.dig_in_turn(edit self, field: Field<room>, seed: u64, first_number: Int, count: Int) {
  @tunnels.clear(field)
  for garden in 0..count {
    (bed, first_column) = field.locate(garden)
    var rng = random.stream(seed, first_number + garden)
    for row in 0..field.side {
      for column in first_column..first_column + field.side {
        if rng.below(100) < @moles { @tunnels.east[row][bed] |= u64(1) << column }
        if rng.below(100) < @moles { @tunnels.south[row][bed] |= u64(1) << column }
      }
    }
  }
}
