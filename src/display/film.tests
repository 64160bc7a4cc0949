import ../game/game { Setup }
import ../players { after_days }

test "the film goes from odd clusters to even ones, and ends on the repair that's judged" (
  seed: u64,
) {
  outcome = after_days(Setup { seed, side: 6, moles: 15 }, 1).scored_tries()[0].outcome
  hills = outcome.moles.hills()
  shots = record(outcome.moles.torus, hills)
  peeling = shots.count(shot => shot is :peeling(_))
  expect shots[0] is :growing(first) and first.count(patch => patch.is_odd) == hills.size
  expect shots[shots.size - peeling - 1] is :growing(last) and not last.any(patch => patch.is_odd)
  expect peeling <= max_peeling_shots and shots.last() == :peeling(outcome.decoder.repair)
}
