// The words for how a game is going.
import ../game/game { Day, Game, Try, is_first_try }
import ../game/outcome { Attempt, Outcome, points_for_safe, points_for_shorter }
import ../garden/tunnels { Verdict }

table verdict_text(verdict: Verdict) -> Str {
  :hills_left       => "hills left"
  :safe             => "safe"
  :loop_east_west   => "east-west loop"
  :loop_north_south => "north-south loop"
  :loop_both_ways   => "loop both ways"
}

fn flips_text(attempt: Attempt) -> Text { attempt.repair.size().with_noun("flip", "flips") }

pub fn attempt_text(attempt: Attempt) -> Text {
  "{verdict_text(attempt.verdict)}, {flips_text(attempt)}"
}

pub fn day_text(game: Game, day: Day, try_number: Int) -> Text {
  side = game.setup.side_on(day)
  heading = "{day.title}, {side}×{side}, {game.setup.moles_on(day)}% moles"
  if is_first_try(try_number) { heading } else { "{heading}, try {try_number}" }
}

pub fn lesson_text(outcome: Outcome) -> Text {
  flips = flips_text(outcome.shortest)
  match outcome.lesson() {
    :perfect => "Perfect: no repair is shorter than yours."
    :lost_with_fewest_flips => "Bad luck: no repair is shorter than yours."
    :safe_but_longer => "Safe, but {flips} would have done."
    :lucky => "Lucky: a shortest repair, of {flips}, loses."
    :avoidable => "Avoidable: a shortest repair, of {flips}, is safe."
    :shortest_loses_too => "Bad luck: a shortest repair, of {flips}, loses too."
    :safe_toss_up | :lost_toss_up => "Toss-up: one repair of {flips} is safe, and another loses."
  }
}

const no_points = "Only try 1 scores."

// Says what a try can earn.
pub fn scoring_text(try_number: Int) -> Text {
  if not is_first_try(try_number) { return no_points }
  "Safe: {points_for_safe} points. Shorter too: {points_for_shorter} more."
}

pub fn review_text(played: Try) -> Text {
  outcome = played.outcome
  if not is_first_try(played.number) { return "{lesson_text(outcome)} {no_points}" }
  "{lesson_text(outcome)} You +{outcome.player_points()}, decoder +{outcome.decoder_points()}."
}

// Returns a table of the days that have been played, why any were lost, and the result if the week
// is over.
pub fn score_lines(game: Game) -> List<Text> {
  var lines: List<Text> = [score_row("", "You", "Decoder")]
  for scored in game.scored_tries() {
    outcome = scored.outcome
    lines.push(
      score_row(
        scored.day.title,
        "{points_text(outcome.player_points())}  {attempt_text(outcome.player)}",
        "{points_text(outcome.decoder_points())}  {attempt_text(outcome.decoder)}",
      )
    )
  }

  (yours, theirs) = (game.player_points(), game.decoder_points())
  lines.push(score_row("Total", points_text(yours), points_text(theirs)))
  lost = game.lost_days()
  if lost.avoidable + lost.bad_luck > 0 {
    lines.push("Lost days: {lost.avoidable} avoidable, {lost.bad_luck} bad luck")
  }

  if game.phase == :over {
    lines.push("")
    lines.push(week_result(yours, theirs))
  }

  lines
}

fn points_text(points: Int) -> Text { "{points}".pad_start(3) }

fn score_row(title: Str, player: Str, decoder: Str) -> Text {
  "{title.pad_end(10)}{player.pad_end(34)}{decoder}"
}

fn week_result(yours: Int, theirs: Int) -> Str {
  if yours > theirs { return "You beat the decoder!" }
  if yours < theirs { "The decoder wins the week." } else { "The week is a draw." }
}

test week_result {
  22, 21 => "You beat the decoder!"
  21, 21 => "The week is a draw."
  20, 21 => "The decoder wins the week."
}
