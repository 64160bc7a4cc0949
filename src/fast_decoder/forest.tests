import ../gardens { assorted_hills }
import ../practice/field { bed_width }
import ./growth { BedGrowth, Growth }

test "peeling sweeps a field about as many times as it has rows, and not once for each spot" {
  set_time_limit(120s)
  seed = u64(each(0..3))
  field = Field.new<bed_width>(each(3, 9, 32, bed_width))
  var hills = assorted_hills(field, seed), repair = Edges<bed_width> {}
  var growth: BedGrowth<bed_width> = Growth(field), forest = Forest<bed_width> {}
  forest.begin(field, hills)
  for bed in 0..beds { growth.complete(edit forest, bed) }
  forest.finish(field)

  var peeled = copy forest, peeled_hills = copy hills, peeled_repair = copy repair
  peeled.peel(field, edit peeled_hills, edit peeled_repair)

  var sweeps = 1
  while forest.sweep(field, sweeps % 2 == 1, edit hills, edit repair) { sweeps += 1 }
  expect sweeps <= 2 * field.side

  // `peel` stops at the same point, and leaves the rest of the forest standing.
  expect forest == peeled and repair == peeled_repair
}
