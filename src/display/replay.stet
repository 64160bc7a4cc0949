// A game as a command line, and as plain text.
import extra/tui { Frame, Style }
import ../game/game { Game, Move }
import ../game/outcome { Comparison, Outcome }
import ../garden/torus { Torus }
import ./picture { Window }
import ./report
import ./scenes

pub data UnknownMove { letter: Char }

// Lists the letters in words, as in "a, b and c".
pub fn move_letters() -> Text {
  letters = Move.all.map(move => "{Char(move.letter)}")
  last = letters.size - 1
  "{letters[..last].join(", ")} and {letters[last]}"
}

pub fn parse_moves(letters: Str) -> List<Move> {
  var moves = List<Move>()
  for letter in letters.chars {
    move = Move.all.first_where(each => Char(each.letter) == letter)
      else fail UnknownMove { letter }
    moves.push(move)
  }

  moves
}

// The moves are one argument, and Linux allows none to be longer.
const max_moves = 131_071

// Returns the lines that tell a player how to see this game again.
pub fn instructions(game: Game) -> List<Text> {
  line = "To see this game again: moles {arguments(game)}"
  if game.moves.size <= max_moves { return [line] }
  ["Only the first {max_moves.with_commas()} moves fit in a replay.", line]
}

// Returns the arguments that replay this game, or as much of it as fits.
pub fn arguments(game: Game) -> Text {
  var line = "replay --seed {game.setup.seed}"
  if game.setup.side is some(side) { line += " --side {side}" }
  if game.setup.moles is some(moles) { line += " --moles {moles}" }
  if not game.moves.is_empty() { line += " " }
  for move in game.moves.first_items(max_moves) { line.push_char(Char(move.letter)) }
  line
}

// Returns the lines that show each finished try with its lesson, any that's under way, and the
// score.
pub fn transcript(game: Game, comparison: Comparison = :decoder) -> List<Text> {
  var lines = List<Text>()
  for played in game.tries {
    heading = report.day_text(game, played.day, played.number)
    lines.append(section(heading, side_by_side(played.outcome, comparison)))
    lines.append([report.lesson_text(played.outcome), ""])
  }

  if game.phase == :digging {
    heading = report.day_text(game, game.day, game.try_number)
    lines.append(section(heading, scenes.digging(whole(game.board.torus()), game.board)))
    lines.push("")
  }

  lines + report.score_lines(game)
}

fn section(heading: Str, frame: Frame) -> List<Text> {
  var lines: List<Text> = [heading]
  for line in frame.text().trim_end().lines() { lines.push(line) }
  lines
}

fn whole(torus: Torus) -> Window {
  Window { torus, corner: 0, columns: torus.side, rows: torus.side }
}

fn side_by_side(outcome: Outcome, comparison: Comparison) -> Frame {
  other = outcome.attempt(comparison)
  window = whole(outcome.moles.torus)
  pane_width = max(window.width() + 3, 40)  // The longest title has to fit too.
  var frame = Frame.new((2 * pane_width, window.height() + 1))
  frame.put(0, 0, "You: {report.attempt_text(outcome.player)}", Style {})
  frame.put(pane_width, 0, "{comparison.title}: {report.attempt_text(other)}", Style {})
  frame.put_frame(0, 1, scenes.revealed(window, outcome.moles, outcome.player))
  frame.put_frame(pane_width, 1, scenes.revealed(window, outcome.moles, other))
  frame
}
