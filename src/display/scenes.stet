// The pictures of a garden at each stage of a day.
import extra/tui { Frame }
import ../game/board { Board }
import ../game/outcome { Attempt }
import ../garden/torus { Spot }
import ../garden/tunnels { Tunnels }
import ./film { Shot }
import ./picture { Pen, Window }

pub fn digging(window: Window, board: Board) -> Frame {
  var frame = paths(window, board.repair, board.hills())
  window.draw_cursor(edit frame, board.cursor, board.is_digging)
  frame
}

pub fn paths(window: Window, repair: Tunnels, hills: [Spot]) -> Frame {
  var frame = window.lawn()
  window.draw_edges(edit frame, edge => if repair.dug[edge] { :spade } else { none })
  window.draw_hills(edit frame, hills)
  frame
}

pub fn decoding(window: Window, shot: Shot, hills: [Spot]) -> Frame {
  match shot {
    :peeling(repair) => paths(window, repair, hills)
    :growing(patches) => {
      var frame = window.lawn()
      window.draw_clusters(edit frame, patches, hills)
      frame
    }
  }
}

// Shows a repair together with the moles' tunnels.
pub fn revealed(window: Window, moles: Tunnels, attempt: Attempt) -> Frame {
  loops = attempt.ground.world_loops()
  var frame = window.lawn()
  window.draw_edges(edit frame, edge => {
    revealed_pen(loops.dug[edge], moles.dug[edge], attempt.repair.dug[edge])
  })

  window.draw_hills(edit frame, moles.hills())
  frame
}

table revealed_pen(is_in_loop: Bool, by_moles: Bool, by_repair: Bool) -> Pen? {
  true  | _     | _     => :world_loop
  false | true  | true  => :filled
  false | true  | false => :mole
  false | false | true  => :spade
  false | false | false => none
}
