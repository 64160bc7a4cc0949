import ../gardens { plain_garden, tunnels_in }
import ./field { BedSide, bed_width }

fn expect_plain_gardens(side: BedSide, rates: [Percent], seed: u64, first_number: Int) {
  field = Field.new<bed_width>(side)
  var digs = rates.map(moles => Dig.new<bed_width>(moles))
  dig(field, seed ^ 1, 0, field.garden_count(), edit digs)  // None of these may be left.
  count = field.garden_count() - each(0, 3)
  dig(field, seed, first_number, count, edit digs)
  for i, moles in rates {
    for garden in 0..field.garden_count() {
      expect tunnels_in(field, digs[i].tunnels, garden)
        == plain_garden(side, if garden < count { moles } else { 0 }, seed, first_number + garden)
    }
  }
}

test "each garden is dug as it would be alone" (
  side: BedSide,
  moles: Percent,
  seed: u64,
  first_number: u32,
) {
  set_time_limit(120s)
  expect_plain_gardens(side, [moles, 100 - moles], seed, first_number)
}

// These seeds were found by undoing the generator.
test "a draw that's unfair is replaced, as it is for one garden" {
  seed: u64 = each(14_092_058_508_772_706_262, 3_850_798_399_583_777_765)
  var rng = random.stream(seed, 0)
  expect rng.next() *% 100 < least_fair_remainder
  expect_plain_gardens(9, [0, 30, 100], seed, 0)
}

test "the last draw that digs is the last whose roll is below the rate" {
  moles = each(1..100)
  expect last_digging_draw(moles).mul_high(100) == u64(moles - 1)
  expect (last_digging_draw(moles) + 1).mul_high(100) == u64(moles)
  expect last_digging_draw(100) == u64.max_value()
}
