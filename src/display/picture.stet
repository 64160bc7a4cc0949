// Draws a garden on a frame, a layer at a time. Spots are four columns and two rows apart, which is
// about square. An edge that leaves one side of the picture is drawn again on the other.
import extra/tui { Frame, Style }
import ../garden/torus { Direction, Edge, Spot, Torus }
import ../garden/tunnels { Tunnels }
import ../plain_decoder/frontiers { whole_edge }
import ./film { Patch }

const spot_width = 4
const spot_height = 2

pub const grass_style = Style { color: :green }
pub const seam_style = Style { dim: true }
pub const odd_style = Style { color: :yellow }
pub const even_style = Style { color: :blue }
pub const hill_style = Style { color: :yellow, bold: true }

// Each pen has its own lines, so that a picture can be read without color. `joints` has a character
// for each set of directions, with a bit for each Direction. Where pens meet, the later one wins.
pub table Pen | across: Str | down: Str | joints: Str        | style: Style {
  filled      | "╌╌╌"       | "╎"       | "················" | Style { color: :green }
  mole        | "═══"       | "║"       | "·═║╔══╗╦║╚║╠╝╩╣╬" | Style { color: :magenta }
  spade       | "━━━"       | "┃"       | "·╺╻┏╸━┓┳╹┗┃┣┛┻┫╋" | Style { color: :cyan }
  world_loop  | "███"       | "█"       | "████████████████" | Style { color: :red }
}

// The part of a garden that's shown. `corner` is the spot at its top left.
pub data Window { torus: Torus, corner: Spot, columns: Size, rows: Size }

// Shows the whole garden from `corner` if there's room. In a direction where there isn't, it shows
// as much as it can around `focus`.
pub fn Window.fit(torus: Torus, corner: Spot, focus: Spot, width: Int, height: Int) -> Window {
  claim result.shows(focus)

  columns = ((width - 1) / spot_width).clamp(1, torus.side)
  rows = ((height - 1) / spot_height).clamp(1, torus.side)
  left = if columns < torus.side { torus.column(focus) - columns / 2 } else { torus.column(corner) }
  top = if rows < torus.side { torus.row(focus) - rows / 2 } else { torus.row(corner) }
  Window { torus, corner: torus.spot_at(left, top), columns, rows }
}

pub fn Window.width(self) -> Size { spot_width * @columns + 1 }
pub fn Window.height(self) -> Size { spot_height * @rows + 1 }

pub fn Window.shows(self, spot: Spot) -> Bool {
  (@torus.column(spot) - @torus.column(@corner)).floor_mod(@torus.side) < @columns
    and (@torus.row(spot) - @torus.row(@corner)).floor_mod(@torus.side) < @rows
}

pub spec fn Window.shows_some_of(self, tunnels: Tunnels) -> Bool {
  any spot in 0..tunnels.torus.spot_count() { @shows(spot) and tunnels.touches(spot) }
}

// Calls `visit` with each spot that's shown, and its column and row in the frame.
fn Window.each_spot(self, visit: fn(Spot, Int, Int)) {
  for row in 0..@rows {
    for column in 0..@columns {
      spot = @torus.spot_at(@torus.column(@corner) + column, @torus.row(@corner) + row)
      visit(spot, spot_width * column + 2, spot_height * row + 1)
    }
  }
}

// Returns a new frame with the grass and the two seams.
pub fn Window.lawn(self) -> Frame {
  var frame = Frame.new((@width(), @height()))
  for y in 0..@height() {
    for x in 0..@width() {
      on_east_seam = (x + spot_width * @torus.column(@corner)) % (spot_width * @torus.side) == 0
      on_south_seam = (y + spot_height * @torus.row(@corner)) % (spot_height * @torus.side) == 0
      frame.put(x, y, seam_mark(on_east_seam, on_south_seam), seam_style)
    }
  }

  @each_spot((_, x, y) => frame.put(x, y, "·", grass_style))
  frame
}

table seam_mark(on_east_seam: Bool, on_south_seam: Bool) -> Str {
  true  | true  => "┼"
  true  | false => "│"
  false | true  => "─"
  false | false => " "
}

pub fn Window.draw_edges(self, edit frame: Frame, pen_for: fn(Edge) -> Pen?) {
  @each_spot((spot, x, y) => {
    var directions = 0, top_pen = Pen.filled
    for way in Direction.all {
      pen = pen_for(@torus.edge(spot, way)) else continue
      if way.dy == 0 {
        frame.put(x + 2 * way.dx - 1, y, pen.across, pen.style)
      } else {
        frame.put(x, y + way.dy, pen.down, pen.style)
      }

      if pen != :filled { directions |= 1 << Int(way) }
      if Int(pen) > Int(top_pen) { top_pen = pen }
    }

    frame.put(x, y, "{top_pen.joints.char_list()[directions]}", top_pen.style)
  })
}

// The half of an edge that's nearest to a spot, and where it starts from that spot.
table half_edge(way: Direction) -> (Int, Int, Str) {
  :east  => (1, 0, "█▌")
  :south => (0, 1, "▀")
  :west  => (-2, 0, "▐█")
  :north => (0, -1, "▄")
}

// Draws the decoder's clusters. `patches` has an item for each spot.
pub fn Window.draw_clusters(self, edit frame: Frame, patches: [Patch], hills: [Spot]) {
  @each_spot((spot, x, y) => {
    Patch { reach, is_odd } = patches[spot]
    style = if is_odd { odd_style } else { even_style }
    for way in Direction.all {
      is_whole = reach + patches[@torus.step(spot, way)].reach >= whole_edge
      if not is_whole and reach == 0 { continue }
      (dx, dy, half) = half_edge(way)
      frame.put(x + dx, y + dy, if is_whole { "█".repeat(half.char_count()) } else { half }, style)
      frame.put(x, y, "█", style)
    }

    if hills.has(spot) { frame.put(x, y, "▲", Style { ..style, reverse: reach > 0 }) }
  })
}

pub fn Window.draw_hills(self, edit frame: Frame, hills: [Spot]) {
  @each_spot((spot, x, y) => if hills.has(spot) { frame.put(x, y, "▲", hill_style) })
}

pub fn Window.draw_cursor(self, edit frame: Frame, cursor: Spot, is_digging: Bool) {
  style = Style { color: if is_digging { :cyan } else { :usual }, bold: true, reverse: is_digging }
  @each_spot((spot, x, y) => if spot == cursor {
    if is_digging {
      frame.put(x - 1, y, "«▲»", style)
    } else {
      frame.put(x - 1, y, "[", style)
      frame.put(x + 1, y, "]", style)
    }
  })
}
