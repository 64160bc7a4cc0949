// The screen that shows the tunnels, the verdicts and the lesson, once the film is over.
import extra/term_ui as ui
import extra/tui { Style }
import ../display/picture { Pen, Window }
import ../display/report
import ../display/scenes
import ../game/outcome { Attempt, Outcome }
import ./app { App, Screen }
import ./keys { is_letter_pressed, turn_with_arrows }
import ./widgets { bold, dim, legend }

const revealed_pens: [(Pen, Str)] = [
  (:mole, "tunnel left open"),
  (:filled, "tunnel filled"),
  (:spade, "newly dug"),
  (:world_loop, "world loop"),
]

pub fn show(edit app: App, screen: Screen) {
  latest = app.latest_try()
  outcome = latest.outcome
  window = app.review_window(screen)
  ui.row(() => {
    attempt_pane("You", window, outcome, outcome.player)
    attempt_pane(app.comparison.title, window, outcome, outcome.attempt(app.comparison))
  })

  review_legend(window)
  ui.label(report.review_text(latest), style: bold)
  ui.label(
    "enter go on  t try again  arrows turn  s shortest  r watch the decoder  q quit",
    style: dim,
  )

  turn_with_arrows(edit app)
  if ui.is_pressed(:char('s')) { app.swap_comparison() }
  if ui.is_pressed(:char('r')) { app.start_film() }
  if is_letter_pressed(:try_again) { app.try_again() }
  if ui.is_pressed(:enter) { app.go_on() }
}

fn attempt_pane(name: Str, window: Window, outcome: Outcome, attempt: Attempt) {
  color: tui.Color = if attempt.verdict == :safe { :green } else { :red }
  ui.canvas((edit frame) => {
    frame.put(1, 0, "{name}: {report.attempt_text(attempt)}", Style { color, bold: true })
    frame.put_frame(1, 1, scenes.revealed(window, outcome.moles, attempt))
  })
}

// If only a part of the garden is shown, the samples are upright, to make room for saying so.
fn review_legend(window: Window) {
  side = window.torus.side
  if window.columns == side and window.rows == side {
    legend(revealed_pens.map(((pen, meaning)) => (pen.across, pen.style, meaning)))
    return
  }

  ui.row(gap: 2, () => {
    ui.label("{window.columns}×{window.rows} of {side}×{side}", style: bold, width: :fit)
    legend(revealed_pens.map(((pen, meaning)) => (pen.down, pen.style, meaning)))
  })
}
