// Scores the decoder on many random gardens, on all cores.
import parallel
import random
import ./decoder { Decoder }
import ./digging { Dig }
import ./field {
  BedSide, Edges, Field, bed_width, empty_plane, gardens_per_field, has_room, small_room,
}
import ./field_decoder { FieldDecoder }
import ./torus { Side, Torus }
import ./tunnels { Percent, Tunnels, Verdict }

pub type GardenCount = Int where it >= 1, "has to be at least 1"

data Trial { torus: Torus, moles: Percent, gardens: GardenCount, seed: u64 }

// How many gardens got each verdict.
data Tally { safe: Size = 0, east_west: Size = 0, north_south: Size = 0, both_ways: Size = 0 }

fn Tally.add(edit self, verdict: Verdict) {
  match verdict {
    :hills_left => panic("the decoder left a molehill")
    :safe => @safe += 1
    :loop_east_west => @east_west += 1
    :loop_north_south => @north_south += 1
    :loop_both_ways => @both_ways += 1
  }
}

// The gardens are shared out in this many batches, each of which sets up one decoder.
const batch_count = 256

// Small gardens are scored at up to this many rates at once. More would save little, and would make
// the table's rows wait longer.
const max_shared_rates = 8

// Calls `show` with a line for each side at each rate, as soon as that line is ready.
pub fn run_table(sides: [Side], rates: [Percent], gardens: GardenCount, seed: u64, show: fn(Text)) {
  var ready = List.filled(sides.size, List<Tally>())  // Each side's next tallies.
  for i, moles in rates {
    for j, side in sides {
      trial = Trial { torus: Torus { side }, moles, gardens, seed }
      if ready[j].is_empty() { ready[j] = trial.run_ahead(rates[i + 1..]) }
      show(trial.report(ready[j].remove(0)))
    }
  }
}

// Returns this trial's tally, and then those of the later rates that could share its work.
fn Trial.run_ahead(self, later_rates: [Percent]) -> List<Tally> {
  side = BedSide.of(@torus.side) else {
    batches = min(batch_count, @gardens)
    return [total(parallel.filled_by(batches, batch => @run_one_by_one(batch, batches)))]
  }

  var rates: List<Percent> = [@moles]
  rates.extend(later_rates.first_items(max_shared_rates - 1))
  batches = min(batch_count, @gardens.ceil_div(gardens_per_field(side)))
  by_batch = parallel.filled_by(batches, batch => {
    if has_room(small_room, side) {
      @run_in_fields<small_room>(side, rates, batch, batches)
    } else {
      @run_in_fields<bed_width>(side, rates, batch, batches)
    }
  })

  List.filled_by(rates.size, i => total(by_batch.map(tallies => tallies[i])))
}

fn total(tallies: [Tally]) -> Tally {
  Tally {
    safe: tallies.sum(tally => tally.safe),
    east_west: tallies.sum(tally => tally.east_west),
    north_south: tallies.sum(tally => tally.north_south),
    both_ways: tallies.sum(tally => tally.both_ways),
  }
}

// Each garden has its own stream, so the score doesn't depend on how the work is shared.
fn Trial.run_one_by_one(self, batch: Int, batches: Int) -> Tally {
  require batches > 0

  var decoder = Decoder(@torus), garden = Tunnels.new(@torus), tally = Tally {}
  for number in batch..@gardens by batches {
    var rng = random.stream(@seed, number)
    garden.dig_at_random(edit rng, @moles)
    repair = decoder.decode(garden.hills())
    garden.apply(repair)
    tally.add(garden.verdict())
  }

  tally
}

// Scores the same gardens much faster, if they fit in a bed. Returns a tally for each rate.
fn Trial.run_in_fields<room>(
  self,
  side: BedSide,
  rates: [Percent],
  batch: Int,
  batches: Int,
) -> [Tally; max_shared_rates] {
  require batches > 0, rates.size <= max_shared_rates

  field = Field.new<room>(side)
  var decoder = FieldDecoder(field), hills = empty_plane<room>(), repair = Edges<room> {}
  var digs = rates.map(moles => Dig.new<room>(moles)), tallies = [Tally {}; max_shared_rates]
  for index in batch..@gardens.ceil_div(field.garden_count()) by batches {
    first_number = index * field.garden_count()
    count = min(field.garden_count(), @gardens - first_number)
    digging.dig(field, @seed, first_number, count, edit digs)
    for i, edit dig in digs {
      field.find_hills(dig.tunnels, edit hills)
      decoder.decode(edit hills, edit repair)
      dig.tunnels.apply(field, repair)
      survey = field.survey(dig.tunnels)
      for garden in 0..count { tallies[i].add(field.verdict(survey, garden)) }
    }
  }

  tallies
}

pub const heading = " side  moles    gardens       safe   loop E-W   loop N-S  both ways  win rate"

// Returns a line to go under `heading`.
fn Trial.report(self, tally: Tally) -> Text {
  var line = "{@torus.side}".pad_start(5) + "{@moles}%".pad_start(7)
  for count in [@gardens, tally.safe, tally.east_west, tally.north_south, tally.both_ways] {
    line += " " + count.with_commas().pad_start(10)
  }

  // This rounds down, so that 100% means that none was lost.
  hundredths = i128(tally.safe) * 10_000 / @gardens
  line + "{hundredths / 100}.{Int(hundredths % 100).zero_pad(2)}%".pad_start(10)
}
