import ./decoder { Decoder }
import ./gardens { as_edges, plain_garden, spots_in }
import ./tunnels { Percent }

test "each garden has the hills and the verdict that it would have alone" (
  side: BedSide,
  moles: Percent,
  seed: u64,
) {
  set_time_limit(120s)
  field = Field(side)
  gardens = List.filled_by(field.garden_count(), number => {
    // Most are repaired, since the others nearly all have the same verdict.
    var garden = plain_garden(side, moles, seed, number), decoder = Decoder(garden.torus)
    if number % 3 != 0 { decoder.decode(garden.hills(), edge => garden.flip(edge)) }
    garden
  })

  tunnels = as_edges(field, gardens)
  var hills = empty_plane, verdicts = List<Verdict>()
  field.find_hills(tunnels, edit hills)
  field.judge(tunnels, gardens.size, verdict => verdicts.push(verdict))
  for number, garden in gardens { expect spots_in(field, hills, number) == garden.hills() }
  expect verdicts == gardens.map(garden => garden.verdict())
}
