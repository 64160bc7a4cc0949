import random
import ../garden/tunnels { Percent }
import ../gardens { as_edges, plain_garden, spots_in }
import ../plain_decoder/decoder { Decoder }

test "each garden has the hills and the verdict that it would have alone" (
  side: BedSide,
  moles: Percent,
  seed: u64,
) {
  set_time_limit(120s)
  field = Field.new<bed_width>(side)
  gardens = List.filled_by(field.garden_count(), number => {
    // Most are repaired, since the others nearly all have the same verdict.
    var garden = plain_garden(side, moles, seed, number), decoder = Decoder(garden.torus)
    repair = decoder.decode(garden.hills())
    if number % 3 != 0 { garden.apply(repair) }
    garden
  })

  tunnels = as_edges(field, gardens)
  var hills = empty_plane<bed_width>()
  field.find_hills(tunnels, edit hills)
  survey = field.survey(tunnels)
  verdicts = List.filled_by(gardens.size, number => field.verdict(survey, number))
  for number, garden in gardens { expect spots_in(field, hills, number) == garden.hills() }
  expect verdicts == gardens.map(garden => garden.verdict())
}

test "packing closes up the unused columns, and can be undone" (side: BedSide, seed: u64) {
  field = Field.new<bed_width>(side)
  var plane = empty_plane<bed_width>(), rng = random.new(seed)
  for row in 0..side { plane[row][3] = rng.next() >> (bed_width - field.width) }
  var packed = copy plane
  field.pack(edit packed)
  for at in 0..field.packed_rows() * bed_width {
    expect (packed[at / bed_width][3] >> (at % bed_width)) & 1
      == if at < side * field.width {
        (plane[at / field.width][3] >> (at % field.width)) & 1
      } else {
        0
      }
  }

  field.unpack(edit packed)
  expect packed[..side] == plane[..side]
}
