// Scores a decoder on many random gardens, on all cores.
import parallel
import random
import ../fast_decoder/field_decoder { FieldDecoder }
import ../garden/torus { Side, Spot, Torus }
import ../garden/tunnels { Percent, Tunnels, Verdict }
import ../plain_decoder/decoder { Decoder }
import ../shortest/shortest
import ./digging { Dig }
import ./field {
  BedSide, Edges, Field, bed_width, empty_plane, gardens_per_field, has_room, hills_cancel,
  small_room,
}
import ./tally { Number, Tally }

pub type GardenCount = Int where it >= 1, "has to be at least 1"

pub type Method = union_find | shortest

data Trial {
  torus: Torus,
  moles: Percent,
  gardens: GardenCount,
  seed: u64,
  method: Method = :union_find,
}

// The gardens are shared out in up to this many batches, each of which sets up one decoder.
const batch_count = 256

// Small gardens are scored at up to this many rates at once. More would save little, and would make
// the table's rows wait longer.
const max_shared_rates = 8

// Calls `show` with a line for each side at each rate, as soon as that line is ready.
pub fn run_table(
  sides: [Side],
  rates: [Percent],
  gardens: GardenCount,
  seed: u64,
  method: Method,
  show: fn(Text),
) {
  var ready = List.filled(sides.size, List<Tally>())  // Each side's next tallies.
  for i, moles in rates {
    invariant every tallies in ready {
      every tally in tallies { covers(tally, 0, gardens) }
    }

    for j, side in sides {
      trial = Trial { torus: Torus { side }, moles, gardens, seed, method }
      if ready[j].is_empty() { ready[j] = trial.run_ahead(rates[i + 1..]) }
      show(trial.report(ready[j].remove(0)))
    }
  }
}

spec fn covers(tally: Tally, first: Int, end: Int) -> Bool {
  tally.first == first and tally.end == end
}

// Returns this trial's tally, and then those of the later rates that could share its work.
fn Trial.run_ahead(self, later_rates: [Percent]) -> List<Tally> {
  claim every tally in result { covers(tally, 0, @gardens) }

  // Only the union-find decoder has a version for fields, and only if the gardens fit in a bed.
  match (@method, BedSide.of(@torus.side)) {
    (:union_find, some(side)) => @share_out_fields(side, later_rates)
    (:union_find, none) => [@share_out_gardens((first, end) => @run_plain_decoder(first, end))]
    (:shortest, _) => [@share_out_gardens((first, end) => @run_shortest(first, end))]
  }
}

// Gives the cores batches of single gardens, and adds up their tallies.
inline fn Trial.share_out_gardens(self, run_batch: pure fn(Number, Number) -> Tally) -> Tally {
  starts = @batch_starts(1)
  total(parallel.filled_by(starts.size - 1, i => run_batch(starts[i], starts[i + 1])))
}

// Gives the cores batches of whole fields. Returns a tally for this trial's rate, and for each
// later one that shares its draws.
fn Trial.share_out_fields(self, side: BedSide, later_rates: [Percent]) -> List<Tally> {
  claim every tally in result { covers(tally, 0, @gardens) }

  var rates: List<Percent> = [@moles]
  rates.extend(later_rates.first_items(max_shared_rates - 1))
  starts = @batch_starts(gardens_per_field(side))
  by_batch = parallel.filled_by(starts.size - 1, i => {
    if has_room(small_room, side) {
      @run_fast_decoder<small_room>(side, rates, starts[i], starts[i + 1])
    } else {
      @run_fast_decoder<bed_width>(side, rates, starts[i], starts[i + 1])
    }
  })

  List.filled_by(rates.size, i => total(by_batch.map(tallies => tallies[i])))
}

// Returns the first garden of each batch, and then the end of the last. The others each have a
// whole number of turns.
fn Trial.batch_starts(self, gardens_per_turn: Int) -> List<Number> {
  require gardens_per_turn > 0
  claim result.size >= 2 and result[0] == 0 and result[result.size - 1] == @gardens
  claim every i in 1..result.size { result[i - 1] < result[i] }

  size = @gardens.ceil_div(gardens_per_turn * batch_count) * gardens_per_turn
  var starts: List<Number> = [0], at = 0
  while at < @gardens {
    at += min(size, @gardens - at)
    starts.push(at)
  }

  starts
}

fn total(tallies: [Tally]) -> Tally {
  proved require tallies.size > 0,
    every i in 1..tallies.size { tallies[i].first == tallies[i - 1].end }
  claim covers(result, tallies[0].first, tallies[tallies.size - 1].end)
  claim every verdict: Verdict {
    result.count_of(verdict) == tallies.sum(tally => tally.count_of(verdict))
  }

  var all = Tally.starting_at(tallies[0].first)
  for tally in tallies { all.append(tally) }

  all
}

fn Trial.run_plain_decoder(self, first: Number, end: Number) -> Tally {
  require first <= end
  claim covers(result, first, end)
  claim never panics

  // What's counted is what the judge said.
  claim before Tally.add(_, _, verdict) { last Tunnels.verdict returned verdict }

  var decoder = Decoder(@torus)
  @run_one_by_one(first, end, hills => {
    invariant decoder.torus == @torus

    decoder.decode(hills)
  })
}

fn Trial.run_shortest(self, first: Number, end: Number) -> Tally {
  require first <= end
  claim covers(result, first, end)
  claim before Tally.add(_, _, verdict) { last Tunnels.verdict returned verdict }

  @run_one_by_one(first, end, hills => shortest.repair(@torus, hills))
}

// Digs, repairs and judges each garden in turn. Each has its own stream, so the score doesn't
// depend on how the work is shared.
inline fn Trial.run_one_by_one(
  self,
  first: Number,
  end: Number,
  find_repair: fn([Spot]) -> Tunnels,
) -> Tally {
  var garden = Tunnels.new(@torus), tally = Tally.starting_at(first)
  for number in first..end {
    var rng = random.stream(@seed, number)
    garden.dig_at_random(edit rng, @moles)
    repair = find_repair(garden.hills())
    tally_garden(edit tally, number, edit garden, repair)
  }

  tally
}

// Makes a repair that has the garden's hills, and judges what's left.
fn tally_garden(edit tally: Tally, number: Number, edit garden: Tunnels, repair: Tunnels) {
  proved require number == tally.end, repair.torus == garden.torus
  proved require every spot in 0..garden.torus.spot_count() {
    repair.has_hill(spot) == garden.has_hill(spot)
  }

  claim covers(tally, old tally.first, number + 1) and garden.torus == old garden.torus

  garden.apply(repair)
  prove every spot in 0..garden.torus.spot_count() { not garden.has_hill(spot) }
  tally.add(number, garden.verdict())
}

// Scores the union-find decoder much faster, if the gardens fit in a bed. Returns a tally for each
// rate.
fn Trial.run_fast_decoder<room>(
  self,
  side: BedSide,
  rates: [Percent],
  first: Number,
  end: Number,
) -> List<Tally> {
  require first <= end
  claim result.size == rates.size and every tally in result { covers(tally, first, end) }
  claim before Tally.add(_, _, verdict) { last Field.verdict returned verdict }

  field = Field.new<room>(side)
  var decoder = FieldDecoder(field), hills = empty_plane<room>(), repair = Edges<room> {}
  var digs = rates.map(moles => Dig.new<room>(moles)), at = first
  var tallies = List.filled(rates.size, Tally.starting_at(first))
  while at < end {
    invariant every tally in tallies { covers(tally, first, at) }

    count = min(field.garden_count(), end - at)
    digging.dig(field, @seed, at, count, edit digs)
    for i, edit dig in digs {
      invariant every j, tally in tallies {
        covers(tally, first, if j < i { at + count } else { at })
      }

      field.find_hills(dig.tunnels, edit hills)
      decoder.decode(hills, edit repair)
      spec dug = dig.tunnels
      dig.tunnels.apply(field, repair)
      proof hills_cancel(field, hills, dug, repair, dig.tunnels)
      tally_field(edit tallies[i], field, dig.tunnels, at, count)
    }

    at += count
  }

  tallies
}

// Judges the first `count` gardens of a field, which are numbered from `first` on.
inline fn tally_field<room>(
  edit tally: Tally,
  field: Field<room>,
  ground: Edges<room>,
  first: Number,
  count: Int,
) {
  proved require first == tally.end, 0 <= count <= field.garden_count()
  proved require every garden in 0..count { field.is_clear(ground, garden) }
  claim covers(tally, old tally.first, first + count)
  claim every verdict: Verdict {
    tally.count_of(verdict) - (old tally).count_of(verdict)
      == range_list(0, count).count(garden => field.plain_verdict(ground, garden) == verdict)
  }

  survey = field.survey(ground)
  for garden in 0..count {
    invariant covers(tally, old tally.first, first + garden)
    invariant every verdict: Verdict {
      tally.count_of(verdict) - (old tally).count_of(verdict)
        == range_list(0, garden).count(done => field.plain_verdict(ground, done) == verdict)
    }

    tally.add(first + garden, field.verdict(survey, garden))
  }
}

pub const heading = " side  moles    gardens       safe   loop E-W   loop N-S  both ways  win rate"

// Returns a line to go under `heading`.
fn Trial.report(self, tally: Tally) -> Text {
  proved require covers(tally, 0, @gardens)

  var line = "{@torus.side}".pad_start(5) + "{@moles}%".pad_start(7)
  for count in [@gardens, tally.safe, tally.east_west, tally.north_south, tally.both_ways] {
    line += " " + count.with_commas().pad_start(10)
  }

  // This rounds down, so that 100% means that none was lost.
  hundredths = i128(tally.safe) * 10_000 / @gardens
  line + "{hundredths / 100}.{Int(hundredths % 100).zero_pad(2)}%".pad_start(10)
}
