import ../game/game { Setup }
import ../players { after_days }

test "the line under Total counts the lessons of the lost days, once there is one" (seed: u64) {
  game = after_days(Setup { seed, side: 5, moles: 15 }, each(0, 1, 7))
  outcomes = game.scored_tries().map(scored => scored.outcome)
  lessons = outcomes.map(outcome => lesson_text(outcome))
  avoidable = lessons.count(lesson => lesson.starts_with("Avoidable: "))
  lost_toss_ups = outcomes.count(
    outcome => outcome.player.verdict != :safe and lesson_text(outcome).starts_with("Toss-up: ")
  )
  bad_luck = lessons.count(lesson => lesson.starts_with("Bad luck: ")) + lost_toss_ups
  expect avoidable + bad_luck == outcomes.count(outcome => outcome.player.verdict != :safe)

  lines = score_lines(game)
  total = outcomes.size + 1
  expect lines[total].starts_with("Total")
  if avoidable + bad_luck == 0 {
    expect not lines.any(line => line.contains("Lost days"))
  } else {
    expect lines[total + 1] == "Lost days: {avoidable} avoidable, {bad_luck} bad luck"
  }
}
