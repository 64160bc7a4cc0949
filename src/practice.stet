// Scores the decoder on many random gardens, on all cores.
import parallel
import random
import ./decoder { Decoder }
import ./digging
import ./field { BedSide, Edges, Field, empty_plane }
import ./field_decoder { FieldDecoder }
import ./torus { Torus }
import ./tunnels { Percent, Tunnels, Verdict }

pub type GardenCount = Int where it >= 1, "has to be at least 1"

pub data Trial { torus: Torus, moles: Percent, gardens: GardenCount, seed: u64 }

// How many gardens got each verdict.
pub data Tally { safe: Size = 0, east_west: Size = 0, north_south: Size = 0, both_ways: Size = 0 }

fn Tally.add(edit self, verdict: Verdict) {
  match verdict {
    :hills_left => panic("the decoder left a molehill")
    :safe => @safe += 1
    :loop_east_west => @east_west += 1
    :loop_north_south => @north_south += 1
    :loop_both_ways => @both_ways += 1
  }
}

// The gardens are shared out in this many batches, each of which sets up one decoder.
const batch_count = 64

pub fn Trial.run(self) -> Tally {
  tallies = if BedSide.of(@torus.side) is some(side) {
    field = Field(side)
    batches = min(batch_count, @gardens.ceil_div(field.garden_count()))
    parallel.filled_by(batches, batch => @run_in_fields(field, batch, batches))
  } else {
    batches = min(batch_count, @gardens)
    parallel.filled_by(batches, batch => @run_one_by_one(batch, batches))
  }

  Tally {
    safe: tallies.sum(tally => tally.safe),
    east_west: tallies.sum(tally => tally.east_west),
    north_south: tallies.sum(tally => tally.north_south),
    both_ways: tallies.sum(tally => tally.both_ways),
  }
}

// Each garden has its own stream, so the score doesn't depend on how the work is shared.
fn Trial.run_one_by_one(self, batch: Int, batches: Int) -> Tally {
  require batches > 0

  var decoder = Decoder(@torus), garden = Tunnels.new(@torus), tally = Tally {}
  for number in batch..@gardens by batches {
    var rng = random.stream(@seed, number)
    garden.dig_at_random(edit rng, @moles)
    hills = garden.hills()
    decoder.decode(hills, edge => garden.flip(edge))
    tally.add(garden.verdict())
  }

  tally
}

// Scores the same gardens much faster, if they fit in a bed.
fn Trial.run_in_fields(self, field: Field, batch: Int, batches: Int) -> Tally {
  require batches > 0

  var decoder = FieldDecoder(field), tally = Tally {}
  var tunnels = Edges {}, hills = empty_plane, repair = Edges {}
  for index in batch..@gardens.ceil_div(field.garden_count()) by batches {
    first_number = index * field.garden_count()
    digging.dig(field, @seed, first_number, @moles, edit tunnels)
    field.find_hills(tunnels, edit hills)
    decoder.decode(edit hills, edit repair)
    tunnels.apply(field, repair)
    count = min(field.garden_count(), @gardens - first_number)
    field.judge(tunnels, count, verdict => tally.add(verdict))
  }

  tally
}

pub const heading = " side  moles    gardens       safe   loop E-W   loop N-S  both ways  win rate"

// Returns a line to go under `heading`.
pub fn Trial.report(self, tally: Tally) -> Text {
  var line = "{@torus.side}".pad_start(5) + "{@moles}%".pad_start(7)
  for count in [@gardens, tally.safe, tally.east_west, tally.north_south, tally.both_ways] {
    line += " " + count.with_commas().pad_start(10)
  }

  // This rounds down, so that 100% means that none was lost.
  hundredths = i128(tally.safe) * 10_000 / @gardens
  line + "{hundredths / 100}.{Int(hundredths % 100).zero_pad(2)}%".pad_start(10)
}
