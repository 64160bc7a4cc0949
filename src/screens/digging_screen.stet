// The screen on which a garden is dug, with the guide beside it.
import extra/term_ui as ui
import extra/tui { Frame, Style }
import ../display/picture { Window }
import ../display/report
import ../display/scenes
import ../game/game { Game }
import ./app { App, Screen }
import ./keys { Arrow, is_letter_pressed }
import ./widgets { bold, dim }

const guide_width = 39
const guide = """
  Moles dug tunnels that you can't see.
  A hill ▲ stands where an odd number of
  them meet. The garden wraps both ways.

  Put your spade in at a hill, and push
  it into another. Each step digs an
  edge, or fills it if it was dug.

  Clear every hill. You lose if your
  paths and the tunnels together cross
  a seam an odd number of times, as a
  loop around the world does.

  Short tunnels are likeliest, and the
  short way may be over a seam.
  """

pub fn show(edit app: App, screen: Screen) {
  ui.canvas((edit frame) => draw_digging(edit frame, app))
  ui.label(advice(app.game), style: bold)
  ui.label(
    "arrows move  space spade  tab next hill  u undo  c center  enter hand in  q quit",
    style: dim,
  )

  for arrow in Arrow.all {
    if arrow.is_pressed() { app.game.play(arrow.move) }
  }

  if ui.is_pressed(:char(' ')) { app.game.play(:spade) }
  if ui.is_pressed(:tab) or is_letter_pressed(:next_hill) { app.game.play(:next_hill) }
  if ui.is_pressed(:backspace) or is_letter_pressed(:undo) { app.game.play(:undo) }
  if ui.is_pressed(:enter) {
    app.game.play(:enter)
    if app.game.phase == :reviewing { app.start_film() }
  }

  if app.game.can_give_up() and is_letter_pressed(:give_up) { app.give_up(screen) }
  if ui.is_pressed(:char('c')) { app.center_on(app.game.board.cursor) }
}

// The garden comes first, and the guide gets what room is left.
fn draw_digging(edit frame: Frame, app: App) {
  board = app.game.board
  window = Window.fit(board.torus(), app.corner, board.cursor, frame.columns - 1, frame.rows - 1)
  frame.put_frame(1, 1, scenes.digging(window, board))

  // The line of keys has no room for another, but the row above the garden is always free.
  if app.game.can_give_up() {
    frame.put(1, 0, "g give up this try and go back to the review", dim)
  }

  left = window.width() + 4
  if left + guide_width > frame.columns { return }
  scoring = report.scoring_text(app.game.try_number)
  for row, line in guide.lines() + ["", scoring[..]] { frame.put(left, row + 2, line, Style {}) }
}

fn advice(game: Game) -> Text {
  board = game.board
  hills = board.hills().size
  flips = board.repair.size().with_noun("flip", "flips")
  if hills == 0 {
    return "No hills left, after {flips}. Press Enter to hand it in, or u to undo."
  }

  hint = if board.is_digging {
    "Push this hill into another."
  } else if board.has_hill(board.cursor) {
    "Press Space to put the spade in."
  } else {
    "Walk to a hill, or press Tab."
  }

  "{hills} hills left, {flips}. {hint}"
}
