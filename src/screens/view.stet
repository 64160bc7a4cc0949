// Draws the title bar, and chooses the screen that goes under it. Each screen handles its own keys.
import extra/term_ui as ui
import extra/tui { Style }
import ../display/report
import ../game/game { Game }
import ./app { App, Screen }
import ./digging_screen
import ./film_screen
import ./review_screen
import ./widgets { bold, dim }

pub fn show(edit app: App) {
  ui.with_size((columns, rows) => {
    screen = Screen { columns, rows }
    title_bar(app)
    match app.game.phase {
      :digging => digging_screen.show(edit app, screen)
      :reviewing if app.film is not none => film_screen.show(edit app, screen)
      :reviewing => review_screen.show(edit app, screen)
      :over => final_screen(app.game)
    }
  })

  if ui.is_pressed(:char('q')) { ui.quit() }
}

fn title_bar(app: App) {
  // The score would give away the end of the film.
  game = app.game
  score = if app.film is none {
    "You {game.player_points()}  Decoder {game.decoder_points()} "
  } else {
    ""
  }

  ui.row(gap: 2, style: Style { reverse: true }, () => {
    ui.label(" Moles on a Doughnut", style: bold)
    ui.label(report.day_text(game, game.day, game.try_number), width: :fill)
    ui.label(score, style: bold)
  })
}

fn final_screen(game: Game) {
  ui.column(height: :fill, padding: (1, 1), () => {
    for line in report.score_lines(game) { ui.label(line) }
  })

  ui.label("q quit", style: dim)
}
