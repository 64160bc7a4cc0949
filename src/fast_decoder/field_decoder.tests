import ../garden/tunnels { Percent }
import ../gardens { as_edges, extreme_gardens, plain_garden, tunnels_in }
import ../practice/field { BedSide, bed_width, has_room, small_room }

fn FieldDecoder.expect_plain_repairs(edit self, gardens: [Tunnels]) {
  torus = Torus { side: @field.side }
  var hills = empty_plane<room>(), repair = Edges<room> {}, plain = Decoder(torus)
  @field.find_hills(as_edges(@field, gardens), edit hills)

  // `decode` would hide a fault here, by doing the field again.
  @propose(hills, edit repair)
  expect @field.has_hills(repair, hills)
  for number, garden in gardens {
    expect tunnels_in(@field, repair, number) == plain.decode(garden.hills())
  }
}

test "each garden gets Decoder's repair, whatever came before it" (
  side: BedSide,
  moles: Percent,
  seed: u64,
) {
  set_time_limit(120s)
  field = Field.new<bed_width>(side)
  var decoder = FieldDecoder(field)
  for rate in [moles, moles / 8 + 1] {
    decoder.expect_plain_repairs(List.filled_by(field.garden_count(), number => {
      plain_garden(side, rate, seed, number)
    }))
  }
}

// Digs from the first spot to each of the others whose bit is set, which leaves a hill there.
fn garden_with_hills(torus: Torus, pattern: Int) -> Tunnels {
  var garden = Tunnels.new(torus)
  for hill in 1..torus.spot_count() {
    if (pattern >> (hill - 1)) & 1 == 0 { continue }
    for column in 0..torus.column(hill) { garden.flip(torus.edge(column, :east)) }
    for row in 0..torus.row(hill) {
      garden.flip(torus.edge(torus.spot_at(torus.column(hill), row), :south))
    }
  }

  garden
}

test "every pattern of hills on the two smallest gardens gets Decoder's repair" {
  set_time_limit(120s)
  field = Field.new<small_room>(each(3, 4))
  torus = Torus { side: field.side }
  var decoder = FieldDecoder(field)
  gardens = List.filled_by(1 << (torus.spot_count() - 1), n => garden_with_hills(torus, n))
  for some_gardens in gardens.chunks(field.garden_count()) {
    decoder.expect_plain_repairs(some_gardens)
  }
}

// In a full field, the other gardens could hide a peel that stops too soon.
test "a garden that's alone in its field gets Decoder's repair" {
  set_time_limit(120s)
  var decoder = FieldDecoder(Field.new<small_room>(5))
  for number in 0..2000 {
    decoder.expect_plain_repairs([plain_garden(5, 15, 1, number)])
  }
}

fn expect_extremes<room>(side: BedSide) {
  torus = Torus { side }
  (everywhere, far_apart) = extreme_gardens(torus)
  var decoder = FieldDecoder(Field.new<room>(side))
  decoder.expect_plain_repairs([everywhere, far_apart, Tunnels.new(torus)])
}

test "the fullest and the emptiest gardens that fit in a bed get Decoder's repairs" {
  set_time_limit(120s)
  expect_extremes<bed_width>(each(bed_width / 2, bed_width))
}

test "the fullest and the emptiest gardens that just fit in the small room get Decoder's repairs" {
  set_time_limit(120s)
  expect has_room(small_room, 24) and not has_room(small_room, 26)
  expect_extremes<small_room>(each(20, 24, small_room))
}

// The rates go from 1% to 50% along the field.
fn expect_full_field<room>(side: BedSide) {
  var decoder = FieldDecoder(Field.new<room>(side))
  count = decoder.field.garden_count()
  decoder.expect_plain_repairs(List.filled_by(count, number => {
    plain_garden(side, 1 + 49 * number / (count - 1), 1, number)
  }))
}

// Each side packs its rows differently, and drawn sides could miss one.
test "a full field gets Decoder's repairs at every side, in the room that practice gives it" {
  set_time_limit(120s)
  side = each(3..=bed_width)
  if has_room(small_room, side) {
    expect_full_field<small_room>(side)
  } else {
    expect_full_field<bed_width>(side)
  }
}

test "a wrong repair is noticed, and doing the field again gives the right one" (seed: u64) {
  set_time_limit(120s)
  field = Field.new<small_room>(each(3, 7, 20))
  gardens =
    List.filled_by(field.garden_count(), number => plain_garden(field.side, 30, seed, number))
  var decoder = FieldDecoder(field), hills = empty_plane<small_room>()
  var proposed = Edges<small_room> {}, repair = Edges<small_room> {}
  field.find_hills(as_edges(field, gardens), edit hills)
  decoder.propose(hills, edit proposed)
  decode_in_turn(field, hills, edit repair)
  expect repair == proposed

  proposed.east[0][0] ^= 1
  expect not field.has_hills(proposed, hills)
}
