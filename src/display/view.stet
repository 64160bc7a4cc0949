// What the screen shows, and what each key does. The game changes only through `Game.play`, so
// everything else here can differ between a game and its replay.
import extra/term_ui as ui
import extra/tui { Frame, Key, Run, Style }
import ../game/game { Game, Move, Try }
import ../game/outcome { Attempt, Comparison, Outcome }
import ../garden/torus { Direction, Spot, Torus }
import ./film { Shot }
import ./picture { Pen, Window }
import ./report
import ./scenes

pub data App {
  game: Game,
  corner: Spot = 0,  // The top left of the picture. A doughnut has no edge, so it can be any spot.
  review_corner: Spot = 0,  // How the last review was turned, for going back to it.
  shots_to_show: List<Shot> = [],  // What's left of the decoder's film, while that's playing.
  comparison: Comparison = :decoder,  // The review's right-hand picture.
}

data Screen { columns: Size, rows: Size }

const bold = Style { bold: true }
const dim = Style { dim: true }

const guide_width = 39
const guide = """
  Moles dug tunnels that you can't see.
  A hill ▲ stands where an odd number of
  them meet. The garden wraps both ways.

  Put your spade in at a hill, and push
  it into another. Each step digs an
  edge, or fills it if it was dug.

  Clear every hill. You lose if your
  paths and the tunnels together cross
  a seam an odd number of times, as a
  loop around the world does.

  Short tunnels are likeliest, and the
  short way may be over a seam.
  """

const revealed_pens: [(Pen, Str)] = [
  (:mole, "tunnel left open"),
  (:filled, "tunnel filled"),
  (:spade, "newly dug"),
  (:world_loop, "world loop"),
]

table Arrow | key: Key | letter: Char | move: Move | direction: Direction {
  left      | :left    | 'h'          | :west      | :west
  down      | :down    | 'j'          | :south     | :south
  up        | :up      | 'k'          | :north     | :north
  right     | :right   | 'l'          | :east      | :east
}

fn Arrow.is_pressed(self) -> Bool { ui.is_pressed(@key) or ui.is_pressed(:char(@letter)) }

pub fn show(edit app: App) {
  ui.with_size((columns, rows) => {
    screen = Screen { columns, rows }
    title_bar(app)
    match app.game.phase {
      :digging => digging_screen(edit app, screen)
      :reviewing if not app.shots_to_show.is_empty() => film_screen(edit app, screen)
      :reviewing => review_screen(edit app, screen)
      :over => final_screen(app.game)
    }
  })

  if ui.is_pressed(:char('q')) { ui.quit() }
}

fn title_bar(app: App) {
  // The score would give away the end of the film.
  game = app.game
  score = if app.shots_to_show.is_empty() {
    "You {game.player_points()}  Decoder {game.decoder_points()} "
  } else {
    ""
  }

  ui.row(gap: 2, style: Style { reverse: true }, () => {
    ui.label(" Moles on a Doughnut", style: bold)
    ui.label(report.day_text(game, game.day, game.try_number), width: :fill)
    ui.label(score, style: bold)
  })
}

fn digging_screen(edit app: App, screen: Screen) {
  ui.canvas((edit frame) => draw_digging(edit frame, app))
  ui.label(advice(app.game), style: bold)
  ui.label(
    "arrows move  space spade  tab next hill  u undo  c center  enter hand in  q quit",
    style: dim,
  )

  for arrow in Arrow.all {
    if arrow.is_pressed() { app.game.play(arrow.move) }
  }

  if ui.is_pressed(:char(' ')) { app.game.play(:spade) }
  if ui.is_pressed(:tab) or ui.is_pressed(:char('n')) { app.game.play(:next_hill) }
  if ui.is_pressed(:backspace) or ui.is_pressed(:char('u')) { app.game.play(:undo) }
  if ui.is_pressed(:enter) {
    app.game.play(:enter)
    if app.game.phase == :reviewing { app.start_film() }
  }

  if app.game.can_give_up() and ui.is_pressed(:char('g')) { app.give_up(screen) }
  if ui.is_pressed(:char('c')) { app.center_on(app.game.board.cursor) }
}

fn App.center_on(edit self, spot: Spot) {
  require spot < @game.board.torus().spot_count()
  claim @game == old @game and @middle() == spot

  torus = @game.board.torus()
  half = torus.side / 2
  @corner = torus.spot_at(torus.column(spot) - half, torus.row(spot) - half)
}

fn App.middle(self) -> Spot {
  torus = @game.board.torus()
  half = torus.side / 2
  torus.spot_at(torus.column(@corner) + half, torus.row(@corner) + half)
}

// What a picture of this size shows once the garden is handed in.
fn App.window(self, width: Int, height: Int) -> Window {
  Window.fit(@game.board.torus(), @corner, @middle(), width, height)
}

// The garden comes first, and the guide gets what room is left.
fn draw_digging(edit frame: Frame, app: App) {
  board = app.game.board
  window = Window.fit(board.torus(), app.corner, board.cursor, frame.columns - 1, frame.rows - 1)
  frame.put_frame(1, 1, scenes.digging(window, board))

  // The line of keys has no room for another, but the row above the garden is always free.
  if app.game.can_give_up() {
    frame.put(1, 0, "g give up this try and go back to the review", dim)
  }

  left = window.width() + 4
  if left + guide_width > frame.columns { return }
  scoring = report.scoring_text(app.game.try_number)
  for row, line in guide.lines() + ["", scoring[..]] { frame.put(left, row + 2, line, Style {}) }
}

fn advice(game: Game) -> Text {
  board = game.board
  hills = board.hills().size
  flips = board.repair.size().with_noun("flip", "flips")
  if hills == 0 {
    return "No hills left, after {flips}. Press Enter to hand it in, or u to undo."
  }

  hint = if board.is_digging {
    "Push this hill into another."
  } else if board.has_hill(board.cursor) {
    "Press Space to put the spade in."
  } else {
    "Walk to a hill, or press Tab."
  }

  "{hills} hills left, {flips}. {hint}"
}

fn App.start_film(edit self) {
  @shots_to_show = film.record(@game.board.torus(), @game.board.first_hills)
}

fn App.turn_with_arrows(edit self) {
  for arrow in Arrow.all {
    if arrow.is_pressed() { @corner = @game.board.torus().step(@corner, arrow.direction) }
  }
}

fn film_screen(edit app: App, screen: Screen) {
  board = app.game.board
  shot = app.shots_to_show[0]
  ui.row(() => {
    film_pane("Your repair", app, window => scenes.paths(window, board.repair, board.first_hills))
    film_pane("The decoder's turn", app, window => scenes.decoding(window, shot, board.first_hills))
  })

  (caption, time) = match shot {
    :growing(_) =>
      ("The smallest odd clusters grow by half an edge, and merge when they touch.", 700ms)
    :peeling(_) => ("Every cluster is even, so the decoder peels a repair out of them.", 250ms)
  }

  legend([
    ("███", picture.odd_style, "odd number of hills"),
    ("███", picture.even_style, "even number"),
  ])
  ui.label(caption, style: bold)
  ui.label("enter skip  arrows turn the doughnut  q quit", style: dim)

  app.turn_with_arrows()
  if ui.after("shot {app.shots_to_show.size}", time) { app.shots_to_show.remove(0) }
  if ui.is_pressed(:enter) { app.shots_to_show.clear() }
  if app.shots_to_show.is_empty() { app.open_review(screen) }
}

// Takes half of a row, for a picture with a title.
fn film_pane(title: Str, app: App, draw: fn(Window) -> Frame) {
  ui.canvas((edit frame) => {
    frame.put(1, 0, title, bold)
    frame.put_frame(1, 1, draw(app.window(frame.columns - 1, frame.rows - 1)))
  })
}

fn App.latest_try(self) -> read Try {
  @game.tries.last() else panic("a review follows a garden that was handed in")
}

// Both pictures show this part. Each has half of the screen but for a margin, with two lines above
// it and three below.
fn App.review_window(self, screen: Screen) -> Window {
  @window(screen.columns / 2 - 1, screen.rows - 5)
}

// A review opens on the decoder's repair. If the player's loop, or else the decoder's, would be out
// of sight, the doughnut turns to it.
fn App.open_review(edit self, screen: Screen) {
  require @game.phase == :reviewing
  claim if @game.tries.last() is some(latest) {
    if latest.outcome.player.verdict != :safe {
      @review_window(screen).shows_some_of(latest.outcome.player.ground.world_loops())
    } else if latest.outcome.decoder.verdict != :safe {
      @review_window(screen).shows_some_of(latest.outcome.decoder.ground.world_loops())
    }
  }

  @comparison = :decoder
  outcome = @latest_try().outcome
  attempt = if outcome.player.verdict != :safe { outcome.player } else { outcome.decoder }
  red_spots = attempt.ground.world_loops().spots()
  window = @review_window(screen)
  if red_spots.first() is some(first) and not red_spots.any(spot => window.shows(spot)) {
    @center_on(first)
  }
}

fn review_screen(edit app: App, screen: Screen) {
  latest = app.latest_try()
  outcome = latest.outcome
  window = app.review_window(screen)
  ui.row(() => {
    attempt_pane("You", window, outcome, outcome.player)
    attempt_pane(app.comparison.title, window, outcome, outcome.attempt(app.comparison))
  })

  review_legend(window)
  ui.label(report.review_text(latest), style: bold)
  ui.label(
    "enter go on  t try again  arrows turn  s shortest  r watch the decoder  q quit",
    style: dim,
  )

  app.turn_with_arrows()
  if ui.is_pressed(:char('s')) {
    app.comparison = if app.comparison == :decoder { :shortest } else { :decoder }
  }

  if ui.is_pressed(:char('r')) { app.start_film() }
  if ui.is_pressed(:char('t')) { app.leave_review(:try_again) }
  if ui.is_pressed(:enter) { app.leave_review(:enter) }
}

// Every garden starts with the doughnut unturned.
fn App.leave_review(edit self, move: Move) {
  @game.play(move)
  @review_corner = replace(edit @corner, 0)
}

fn App.give_up(edit self, screen: Screen) {
  @game.play(:give_up)
  @corner = @review_corner
  @open_review(screen)
}

fn attempt_pane(name: Str, window: Window, outcome: Outcome, attempt: Attempt) {
  color: tui.Color = if attempt.verdict == :safe { :green } else { :red }
  ui.canvas((edit frame) => {
    frame.put(1, 0, "{name}: {report.attempt_text(attempt)}", Style { color, bold: true })
    frame.put_frame(1, 1, scenes.revealed(window, outcome.moles, attempt))
  })
}

// If only a part of the garden is shown, the samples are upright, to make room for saying so.
fn review_legend(window: Window) {
  side = window.torus.side
  if window.columns == side and window.rows == side {
    legend(revealed_pens.map(((pen, meaning)) => (pen.across, pen.style, meaning)))
    return
  }

  ui.row(gap: 2, () => {
    ui.label("{window.columns}×{window.rows} of {side}×{side}", style: bold, width: :fit)
    legend(revealed_pens.map(((pen, meaning)) => (pen.down, pen.style, meaning)))
  })
}

// Each entry is a sample of a line, its style and its meaning.
fn legend(entries: [(Str, Style, Str)]) {
  runs = entries.flat_map(((sample, style, meaning)) => [
    Run { text: sample, style },
    Run { text: " {meaning}  " },
  ])
  ui.styled_text(runs, wraps: false)
}

fn final_screen(game: Game) {
  ui.column(height: :fill, padding: (1, 1), () => {
    for line in report.score_lines(game) { ui.label(line) }
  })

  ui.label("q quit", style: dim)
}
