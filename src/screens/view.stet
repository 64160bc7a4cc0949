// What the screen shows, and what each key does.
import extra/term_ui as ui
import extra/tui { Frame, Key, Run, Style }
import ../display/picture { Pen, Window }
import ../display/report
import ../display/scenes
import ../game/game { Game, Move }
import ../game/outcome { Attempt, Outcome }
import ../garden/torus { Direction }
import ./app { App, Film, Screen }

const bold = Style { bold: true }
const dim = Style { dim: true }

const guide_width = 39
const guide = """
  Moles dug tunnels that you can't see.
  A hill ▲ stands where an odd number of
  them meet. The garden wraps both ways.

  Put your spade in at a hill, and push
  it into another. Each step digs an
  edge, or fills it if it was dug.

  Clear every hill. You lose if your
  paths and the tunnels together cross
  a seam an odd number of times, as a
  loop around the world does.

  Short tunnels are likeliest, and the
  short way may be over a seam.
  """

const revealed_pens: [(Pen, Str)] = [
  (:mole, "tunnel left open"),
  (:filled, "tunnel filled"),
  (:spade, "newly dug"),
  (:world_loop, "world loop"),
]

table Arrow | key: Key | letter: Char | move: Move | direction: Direction {
  left      | :left    | 'h'          | :west      | :west
  down      | :down    | 'j'          | :south     | :south
  up        | :up      | 'k'          | :north     | :north
  right     | :right   | 'l'          | :east      | :east
}

fn Arrow.is_pressed(self) -> Bool { ui.is_pressed(@key) or ui.is_pressed(:char(@letter)) }

pub fn show(edit app: App) {
  ui.with_size((columns, rows) => {
    screen = Screen { columns, rows }
    title_bar(app)
    match app.game.phase {
      :digging => digging_screen(edit app, screen)
      :reviewing if app.film is not none => film_screen(edit app, screen)
      :reviewing => review_screen(edit app, screen)
      :over => final_screen(app.game)
    }
  })

  if ui.is_pressed(:char('q')) { ui.quit() }
}

fn title_bar(app: App) {
  // The score would give away the end of the film.
  game = app.game
  score = if app.film is none {
    "You {game.player_points()}  Decoder {game.decoder_points()} "
  } else {
    ""
  }

  ui.row(gap: 2, style: Style { reverse: true }, () => {
    ui.label(" Moles on a Doughnut", style: bold)
    ui.label(report.day_text(game, game.day, game.try_number), width: :fill)
    ui.label(score, style: bold)
  })
}

fn digging_screen(edit app: App, screen: Screen) {
  ui.canvas((edit frame) => draw_digging(edit frame, app))
  ui.label(advice(app.game), style: bold)
  ui.label(
    "arrows move  space spade  tab next hill  u undo  c center  enter hand in  q quit",
    style: dim,
  )

  for arrow in Arrow.all {
    if arrow.is_pressed() { app.game.play(arrow.move) }
  }

  if ui.is_pressed(:char(' ')) { app.game.play(:spade) }
  if ui.is_pressed(:tab) or ui.is_pressed(:char('n')) { app.game.play(:next_hill) }
  if ui.is_pressed(:backspace) or ui.is_pressed(:char('u')) { app.game.play(:undo) }
  if ui.is_pressed(:enter) {
    app.game.play(:enter)
    if app.game.phase == :reviewing { app.start_film() }
  }

  if app.game.can_give_up() and ui.is_pressed(:char('g')) { app.give_up(screen) }
  if ui.is_pressed(:char('c')) { app.center_on(app.game.board.cursor) }
}

// The garden comes first, and the guide gets what room is left.
fn draw_digging(edit frame: Frame, app: App) {
  board = app.game.board
  window = Window.fit(board.torus(), app.corner, board.cursor, frame.columns - 1, frame.rows - 1)
  frame.put_frame(1, 1, scenes.digging(window, board))

  // The line of keys has no room for another, but the row above the garden is always free.
  if app.game.can_give_up() {
    frame.put(1, 0, "g give up this try and go back to the review", dim)
  }

  left = window.width() + 4
  if left + guide_width > frame.columns { return }
  scoring = report.scoring_text(app.game.try_number)
  for row, line in guide.lines() + ["", scoring[..]] { frame.put(left, row + 2, line, Style {}) }
}

fn advice(game: Game) -> Text {
  board = game.board
  hills = board.hills().size
  flips = board.repair.size().with_noun("flip", "flips")
  if hills == 0 {
    return "No hills left, after {flips}. Press Enter to hand it in, or u to undo."
  }

  hint = if board.is_digging {
    "Push this hill into another."
  } else if board.has_hill(board.cursor) {
    "Press Space to put the spade in."
  } else {
    "Walk to a hill, or press Tab."
  }

  "{hills} hills left, {flips}. {hint}"
}

fn turn_with_arrows(edit app: App) {
  for arrow in Arrow.all {
    if arrow.is_pressed() { app.turn(arrow.direction) }
  }
}

fn film_screen(edit app: App, screen: Screen) {
  Film { shot, later_shots } = app.film else panic("this screen is shown while the film plays")
  timer_name = "shot {later_shots.size}"
  board = app.game.board
  ui.row(() => {
    film_pane("Your repair", app, window => scenes.paths(window, board.repair, board.first_hills))
    film_pane("The decoder's turn", app, window => scenes.decoding(window, shot, board.first_hills))
  })

  (caption, time) = match shot {
    :growing(_) =>
      ("The smallest odd clusters grow by half an edge, and merge when they touch.", 700ms)
    :peeling(_) => ("Every cluster is even, so the decoder peels a repair out of them.", 250ms)
  }

  legend([
    ("███", picture.odd_style, "odd number of hills"),
    ("███", picture.even_style, "even number"),
  ])
  ui.label(caption, style: bold)
  ui.label("enter skip  arrows turn the doughnut  q quit", style: dim)

  turn_with_arrows(edit app)
  if ui.after(timer_name, time) { app.advance_film(screen) }
  if ui.is_pressed(:enter) { app.skip_film(screen) }
}

// Takes half of a row, for a picture with a title.
fn film_pane(title: Str, app: App, draw: fn(Window) -> Frame) {
  ui.canvas((edit frame) => {
    frame.put(1, 0, title, bold)
    frame.put_frame(1, 1, draw(app.window(frame.columns - 1, frame.rows - 1)))
  })
}

fn review_screen(edit app: App, screen: Screen) {
  latest = app.latest_try()
  outcome = latest.outcome
  window = app.review_window(screen)
  ui.row(() => {
    attempt_pane("You", window, outcome, outcome.player)
    attempt_pane(app.comparison.title, window, outcome, outcome.attempt(app.comparison))
  })

  review_legend(window)
  ui.label(report.review_text(latest), style: bold)
  ui.label(
    "enter go on  t try again  arrows turn  s shortest  r watch the decoder  q quit",
    style: dim,
  )

  turn_with_arrows(edit app)
  if ui.is_pressed(:char('s')) { app.swap_comparison() }
  if ui.is_pressed(:char('r')) { app.start_film() }
  if ui.is_pressed(:char('t')) { app.try_again() }
  if ui.is_pressed(:enter) { app.go_on() }
}

fn attempt_pane(name: Str, window: Window, outcome: Outcome, attempt: Attempt) {
  color: tui.Color = if attempt.verdict == :safe { :green } else { :red }
  ui.canvas((edit frame) => {
    frame.put(1, 0, "{name}: {report.attempt_text(attempt)}", Style { color, bold: true })
    frame.put_frame(1, 1, scenes.revealed(window, outcome.moles, attempt))
  })
}

// If only a part of the garden is shown, the samples are upright, to make room for saying so.
fn review_legend(window: Window) {
  side = window.torus.side
  if window.columns == side and window.rows == side {
    legend(revealed_pens.map(((pen, meaning)) => (pen.across, pen.style, meaning)))
    return
  }

  ui.row(gap: 2, () => {
    ui.label("{window.columns}×{window.rows} of {side}×{side}", style: bold, width: :fit)
    legend(revealed_pens.map(((pen, meaning)) => (pen.down, pen.style, meaning)))
  })
}

// Each entry is a sample of a line, its style and its meaning.
fn legend(entries: [(Str, Style, Str)]) {
  runs = entries.flat_map(((sample, style, meaning)) => [
    Run { text: sample, style },
    Run { text: " {meaning}  " },
  ])
  ui.styled_text(runs, wraps: false)
}

fn final_screen(game: Game) {
  ui.column(height: :fill, padding: (1, 1), () => {
    for line in report.score_lines(game) { ui.label(line) }
  })

  ui.label("q quit", style: dim)
}
