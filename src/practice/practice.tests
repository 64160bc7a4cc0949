fn Trial.run(self) -> Tally { @run_ahead([])[0] }

fn wins(side: Int, moles: Percent) -> Int {
  Trial { torus: Torus { side }, moles, gardens: 1500, seed: 1 }.run().safe
}

fn expect_plain_score(trial: Trial) {
  verdicts = List.filled_by(trial.gardens, number => {
    var garden = Tunnels.new(trial.torus), decoder = Decoder(trial.torus)
    var rng = random.stream(trial.seed, number)
    garden.dig_at_random(edit rng, trial.moles)
    repair = match trial.method {
      :union_find => decoder.decode(garden.hills())
      :shortest => shortest.repair(trial.torus, garden.hills())
    }

    garden.apply(repair)
    garden.verdict()
  })

  tally = trial.run()
  expect tally.safe == verdicts.count(verdict => verdict == :safe)
  expect tally.east_west == verdicts.count(verdict => verdict == :loop_east_west)
  expect tally.north_south == verdicts.count(verdict => verdict == :loop_north_south)
  expect tally.both_ways == verdicts.count(verdict => verdict == :loop_both_ways)
}

test "the score is that of the gardens taken one at a time" (moles: Percent, seed: u64) {
  expect_plain_score(Trial { torus: Torus { side: 3 }, moles, gardens: each(1, 259), seed })
}

test "a batch of several turns gets the plain score, in fields or in gardens too wide for a bed" {
  set_time_limit(120s)
  (side, gardens) = each((33, 8 * batch_count + 3), (64, 9), (65, batch_count + 3))
  expect_plain_score(Trial { torus: Torus { side }, moles: 10, gardens, seed: 2 })
}

test "the shortest repair's score is that of the gardens taken one at a time" (
  moles: Percent,
  seed: u64,
) {
  (side, gardens) = each((3, batch_count + 3), (8, 5))
  expect_plain_score(Trial { torus: Torus { side }, moles, gardens, seed, method: :shortest })
}

test "rates that share their draws get the rows that they would alone" (seed: u64) {
  set_time_limit(120s)
  sides: List<Side> = [4, 65, 4, 7]
  rates: List<Percent> = [12, 0, 5, 12, 100, 30, 1, 20, 9, 50]
  var lines = List<Text>(), expected = List<Text>()
  run_table(sides, rates, 2, seed, :union_find, line => lines.push(line))
  for moles in rates {
    for side in sides {
      trial = Trial { torus: Torus { side }, moles, gardens: 2, seed }
      expected.push(trial.report(trial.run()))
    }
  }

  expect rates.size > max_shared_rates and lines == expected
}

// The published threshold for this decoder is 9.9%.
test "a larger garden is safer below the threshold, and less safe above it" {
  set_time_limit(120s)
  expect wins(13, 7) > wins(5, 7)
  expect wins(13, 13) < wins(5, 13)
}

test "with no moles it always wins, and when the hills tell nothing it wins one in four" {
  expect wins(5, 0) == 1500
  expect 325 < wins(5, 50) < 425
}

test "one loss is never rounded up to a perfect score" {
  trial = Trial { torus: Torus { side: 9 }, moles: 1, gardens: 50_000, seed: 1 }
  var tally = Tally.starting_at(0)
  for number in 0..50_000 {
    tally.add(number, if number == 0 { :loop_north_south } else { :safe })
  }

  expect trial.report(tally)
    == "    9     1%     50,000     49,999          0          1          0    99.99%"
}

test "the batches take whole turns, however many gardens there are" (gardens: GardenCount) {
  trial = Trial {
    torus: Torus { side: 3 },
    moles: 1,
    gardens: each(gardens, Int.max_value()),
    seed: 1,
  }

  turn = each(1, 8, 168)
  starts = trial.batch_starts(turn)
  expect starts.size - 1 <= batch_count
    and starts[..starts.size - 1].all(start => start % turn == 0)
}
