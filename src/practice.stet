// Scores the decoder on many random gardens, on all cores.
import parallel
import random
import ./decoder { Decoder }
import ./torus { Torus }
import ./tunnels { Percent, Tunnels }

pub type GardenCount = Int where it >= 1, "has to be at least 1"

pub data Trial { torus: Torus, moles: Percent, gardens: GardenCount, seed: u64 }

// How many gardens got each verdict.
pub data Tally { safe: Size = 0, east_west: Size = 0, north_south: Size = 0, both_ways: Size = 0 }

// The gardens are shared out in this many batches, each of which sets up one decoder.
const batch_count = 256

pub fn Trial.run(self) -> Tally {
  batches = min(batch_count, @gardens)
  tallies = parallel.filled_by(batches, batch => @run_batch(batch, batches))
  Tally {
    safe: tallies.sum(tally => tally.safe),
    east_west: tallies.sum(tally => tally.east_west),
    north_south: tallies.sum(tally => tally.north_south),
    both_ways: tallies.sum(tally => tally.both_ways),
  }
}

fn Trial.run_batch(self, batch: Int, batches: Int) -> Tally {
  require batches > 0

  var decoder = Decoder(@torus), garden = Tunnels.new(@torus), tally = Tally {}
  for number in batch..@gardens by batches {
    // Each garden has its own stream, so the score doesn't depend on how the work is shared.
    var rng = random.stream(@seed, number)
    garden.dig_at_random(edit rng, @moles)
    hills = garden.hills()
    decoder.decode(hills, edge => garden.flip(edge))
    match garden.verdict() {
      :hills_left => panic("the decoder left a molehill")
      :safe => tally.safe += 1
      :loop_east_west => tally.east_west += 1
      :loop_north_south => tally.north_south += 1
      :loop_both_ways => tally.both_ways += 1
    }
  }

  tally
}

pub const heading = " side  moles    gardens       safe   loop E-W   loop N-S  both ways  win rate"

// Returns a line to go under `heading`.
pub fn Trial.report(self, tally: Tally) -> Text {
  var line = "{@torus.side}".pad_start(5) + "{@moles}%".pad_start(7)
  for count in [@gardens, tally.safe, tally.east_west, tally.north_south, tally.both_ways] {
    line += " " + count.with_commas().pad_start(10)
  }

  // This rounds down, so that 100% means that none was lost.
  hundredths = i128(tally.safe) * 10_000 / @gardens
  line + "{hundredths / 100}.{Int(hundredths % 100).zero_pad(2)}%".pad_start(10)
}
