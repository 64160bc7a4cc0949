// The keys that several screens share.
import extra/term_ui as ui
import extra/tui { Key }
import ../game/game { Move }
import ../garden/torus { Direction }
import ./app { App }

// Whether the key is pressed that has this move's letter in a replay.
pub fn is_letter_pressed(move: Move) -> Bool { ui.is_pressed(:char(Char(move.letter))) }

pub table Arrow | key: Key | move: Move | direction: Direction {
  left          | :left    | :west      | :west
  down          | :down    | :south     | :south
  up            | :up      | :north     | :north
  right         | :right   | :east      | :east
}

pub fn Arrow.is_pressed(self) -> Bool { ui.is_pressed(@key) or is_letter_pressed(@move) }

pub fn turn_with_arrows(edit app: App) {
  for arrow in Arrow.all {
    if arrow.is_pressed() { app.turn(arrow.direction) }
  }
}
