// The screen that plays the decoder's film, beside the player's repair.
import extra/term_ui as ui
import extra/tui { Frame }
import ../display/picture { Window }
import ../display/scenes
import ./app { App, Film, Screen }
import ./keys { turn_with_arrows }
import ./widgets { bold, dim, legend }

pub fn show(edit app: App, screen: Screen) {
  Film { shot, later_shots } = app.film else panic("this screen is shown while the film plays")
  timer_name = "shot {later_shots.size}"
  board = app.game.board
  ui.row(() => {
    film_pane("Your repair", app, window => scenes.paths(window, board.repair, board.first_hills))
    film_pane("The decoder's turn", app, window => scenes.decoding(window, shot, board.first_hills))
  })

  (caption, time) = match shot {
    :growing(_) =>
      ("The smallest odd clusters grow by half an edge, and merge when they touch.", 700ms)
    :peeling(_) => ("Every cluster is even, so the decoder peels a repair out of them.", 250ms)
  }

  legend([
    ("███", picture.odd_style, "odd number of hills"),
    ("███", picture.even_style, "even number"),
  ])
  ui.label(caption, style: bold)
  ui.label("enter skip  arrows turn the doughnut  q quit", style: dim)

  turn_with_arrows(edit app)
  if ui.after(timer_name, time) { app.advance_film(screen) }
  if ui.is_pressed(:enter) { app.skip_film(screen) }
}

// Takes half of a row, for a picture with a title.
fn film_pane(title: Str, app: App, draw: fn(Window) -> Frame) {
  ui.canvas((edit frame) => {
    frame.put(1, 0, title, bold)
    frame.put_frame(1, 1, draw(app.window(frame.columns - 1, frame.rows - 1)))
  })
}
