// The state behind the screens. The game changes only through `Game.play`, so everything else here
// can differ between a game and its replay.
import ../display/film { Shot }
import ../display/picture { Window }
import ../game/game { Game, Try }
import ../game/outcome { Comparison }
import ../garden/torus { Direction, Spot }

pub data App {
  game: Game,
  corner: Spot = 0,  // The top left of the picture. A doughnut has no edge, so it can be any spot.
  corner_before_try: Spot = 0,  // How the review was turned at `t`, so that `g` can go back to it.
  film: Film? = none,  // The decoder's film, while that's playing.
  comparison: Comparison = :decoder,  // The review's right-hand picture.
}

// The shot that's on the screen, and those that are still to come.
pub data Film { shot: Shot, later_shots: List<Shot> }

pub fn Film.from_shots(take shots: List<Shot>) -> Film? {
  if shots.is_empty() { return none }
  shot = shots.remove(0)
  Film { shot, later_shots: shots }
}

pub data Screen { columns: Size, rows: Size }

// Turning the doughnut, and the part of it that's shown.

pub fn App.turn(edit self, direction: Direction) {
  @corner = @game.board.torus().step(@corner, direction)
}

pub fn App.center_on(edit self, spot: Spot) {
  require spot < @game.board.torus().spot_count()
  claim @game == old @game and @middle() == spot

  torus = @game.board.torus()
  half = torus.side / 2
  @corner = torus.spot_at(torus.column(spot) - half, torus.row(spot) - half)
}

fn App.middle(self) -> Spot {
  torus = @game.board.torus()
  half = torus.side / 2
  torus.spot_at(torus.column(@corner) + half, torus.row(@corner) + half)
}

// What a picture of this size shows once the garden is handed in.
pub fn App.window(self, width: Int, height: Int) -> Window {
  Window.fit(@game.board.torus(), @corner, @middle(), width, height)
}

// Both pictures show this part. Each has half of the screen but for a margin, with two lines above
// it and three below.
pub fn App.review_window(self, screen: Screen) -> Window {
  @window(screen.columns / 2 - 1, screen.rows - 5)
}

// The film.

pub fn App.start_film(edit self) {
  @film = Film.from_shots(film.record(@game.board.torus(), @game.board.first_hills))
}

// Goes on to the next shot, or to the review after the last.
pub fn App.advance_film(edit self, screen: Screen) {
  if @film.take() is some(playing) { @film = Film.from_shots(playing.later_shots) }
  if @film is none { @open_review(screen) }
}

pub fn App.skip_film(edit self, screen: Screen) {
  @film = none
  @open_review(screen)
}

// The review, and the ways into and out of it.

pub fn App.latest_try(self) -> read Try {
  @game.tries.last() else panic("a review follows a garden that was handed in")
}

// A review opens on the decoder's repair. If the player's loop, or else the decoder's, would be out
// of sight, the doughnut turns to it.
fn App.open_review(edit self, screen: Screen) {
  require @game.phase == :reviewing
  claim if @game.tries.last() is some(latest) {
    if latest.outcome.player.verdict != :safe {
      @review_window(screen).shows_some_of(latest.outcome.player.ground.world_loops())
    } else if latest.outcome.decoder.verdict != :safe {
      @review_window(screen).shows_some_of(latest.outcome.decoder.ground.world_loops())
    }
  }

  @comparison = :decoder
  outcome = @latest_try().outcome
  attempt = if outcome.player.verdict != :safe { outcome.player } else { outcome.decoder }
  red_spots = attempt.ground.world_loops().spots()
  window = @review_window(screen)
  if red_spots.first() is some(first) and not red_spots.any(spot => window.shows(spot)) {
    @center_on(first)
  }
}

pub fn App.swap_comparison(edit self) {
  @comparison = if @comparison == :decoder { :shortest } else { :decoder }
}

// Each day, and each try, starts with the doughnut unturned.
pub fn App.go_on(edit self) {
  @game.play(:enter)
  @corner = 0
}

pub fn App.try_again(edit self) {
  @game.play(:try_again)
  @corner_before_try = replace(edit @corner, 0)
}

pub fn App.give_up(edit self, screen: Screen) {
  @game.play(:give_up)
  @corner = @corner_before_try
  @open_review(screen)
}
