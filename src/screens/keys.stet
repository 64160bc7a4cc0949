// The keys that several screens share.
import extra/term_ui as ui
import extra/tui { Key }
import ../game/game { Move }
import ../garden/torus { Direction }
import ./app { App }

pub table Arrow | key: Key | letter: Char | move: Move | direction: Direction {
  left          | :left    | 'h'          | :west      | :west
  down          | :down    | 'j'          | :south     | :south
  up            | :up      | 'k'          | :north     | :north
  right         | :right   | 'l'          | :east      | :east
}

pub fn Arrow.is_pressed(self) -> Bool { ui.is_pressed(@key) or ui.is_pressed(:char(@letter)) }

pub fn turn_with_arrows(edit app: App) {
  for arrow in Arrow.all {
    if arrow.is_pressed() { app.turn(arrow.direction) }
  }
}
