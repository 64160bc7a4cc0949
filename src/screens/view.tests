// These tests press keys and read the screens, through `show`.
import ../display/film { Shot }
import ../display/picture { Window }
import ../display/replay
import ../display/scenes
import ../game/game { Setup }
import ../game/outcome { Attempt, Comparison, Outcome }
import ../garden/torus { Spot }
import ../players { after_days, clear_hills, keys_for, lost_monday, safe_monday, seed_8 }
import ../sessions { press, render }
import ./app { Film }
import ./keys { Arrow }

fn screen(edit app: App, keys: Str, size: (Int, Int) = (80, 24)) -> Text {
  press(edit app, keys, size).text()
}

fn monday() -> App { App { game: Game(Setup { seed: 1 }) } }

// Fills each of the three tunnels that seed 1 has on Monday.
const perfect_monday = " k\t h\t l"

// These clear the hills of seed 8's Monday, and don't yet hand it in.
const losing_keys: Text = keys_for(lost_monday.trim_suffix("e"))
const safe_keys: Text = keys_for(safe_monday.trim_suffix("e"))

test "each key makes its move" {
  var app = monday()
  _ = screen(edit app, "\x1b[D\x1b[B\x1b[A\x1b[Chjkl \tnu\x7f\rcx")
  expect app.game.moves.map(move => move.letter) == "hjklhjklsnnuue".bytes
}

test "the advice follows the spade" {
  var app = monday()
  expect screen(edit app, "").contains("6 hills left, 0 flips. Press Space")
  expect screen(edit app, " l").contains("6 hills left, 1 flip. Push this hill")
  expect screen(edit app, "uk").contains("4 hills left, 1 flip. Walk to a hill")
}

test "the tunnels are shown only after the repair is handed in" {
  var app = monday()
  cleared = screen(edit app, perfect_monday)
  expect cleared.contains("No hills left, after 3 flips.") and not cleared.contains("╌")
  review = screen(edit app, "\r\r")
  expect review.contains("You: safe, 3 flips") and review.contains("▲╌╌╌▲")
  expect screen(edit app, "\r").contains("Tuesday")
}

test "the review has the lesson and then the points, once the film is over" {
  var app = monday()
  expect not screen(edit app, "{perfect_monday}\r").contains("Perfect")
  expect screen(edit app, "\r").lines()[22]
    == "Perfect: no repair is shorter than yours. You +3, decoder +3."
}

test "the film plays by itself up to the review, and r plays it again" {
  var app = monday(), session = ui.Session.new((80, 24)), seen = List<Text>()
  session.send_keys("{perfect_monday}\r")
  for _ in 0..20 {
    seen.push(render(edit session, edit app).text())
    session.advance(1s)
  }

  seen.dedup()
  expect seen[0].contains("clusters grow") and seen[seen.size - 2].contains("peels")
  expect seen.find_where(text => text.contains("You 3")) == seen.size - 1
  expect screen(edit app, "r") == seen[0]
}

// Its hills are cleared. The decoder takes 6 flips for them, and the shortest repair takes 5.
fn tuesday() -> App {
  App { game: Game.replay(Setup { seed: 131 }, replay.parse_moves("skljnshhnsleesjllnsjnshj")) }
}

test "s swaps the right-hand picture, and isn't a move" {
  var app = tuesday()
  usual = screen(edit app, "\r\r")
  game = copy app.game
  swapped = screen(edit app, "s")
  expect usual.contains("Decoder: loop both ways, 6 flips") and not usual.contains("Shortest")
  expect swapped.contains("Shortest: north-south loop, 5 flips")
    and not swapped.contains("Decoder:")

  // The pictures are the replay's, one column in, and the rest of the screen stays as it was.
  printed = replay.transcript(game, :shortest)
  for row, line in swapped.lines() {
    if 1 <= row <= 12 {
      expect line == " {printed[15 + row]}"
    } else {
      expect line == usual.lines()[row]
    }
  }

  expect screen(edit app, "s") == usual and app.game == game
}

test "s does nothing before the review, and each review opens on the decoder's repair" {
  var app = tuesday()
  for keys in ["", "\r"] { expect screen(edit app, keys) == screen(edit app, "s") }
  review = screen(edit app, "\r")
  expect review.contains("Decoder: ") and screen(edit app, "sr\r") == review

  _ = screen(edit app, "s\r")
  clear_hills(edit app.game)
  expect screen(edit app, "\r\r").contains("Decoder: ")
}

test "at 80 by 24, a 9×9 review fits whole, with no line cut short" (seed: u64) {
  set_time_limit(120s)
  var app = App { game: Game(Setup { seed, side: 9, moles: each(12, 50) }) }
  clear_hills(edit app.game)
  (keys, comparison) = each(("\r\r", Comparison.decoder), ("\r\rs", Comparison.shortest))
  lines = screen(edit app, keys).lines().map(line => copy line)
  printed = replay.transcript(app.game, comparison)
  for row in 1..=20 { expect lines[row] == " {printed[row]}" }
  expect lines[21].ends_with("world loop") and lines[22] == report.review_text(app.game.tries[0])
  expect lines[23]
    == "enter go on  t try again  arrows turn  s shortest  r watch the decoder  q quit"
}

test "t shows the garden as it was dealt, however the last try was turned" (seed: u64) {
  var app = App { game: Game(Setup { seed, side: each(5, 12) }) }
  dealt = screen(edit app, "")
  expect dealt.lines()[1] == ""
  for number in 2..=3 {
    clear_hills(edit app.game)
    again = screen(edit app, "c\r\rsljt")
    expect again.lines()[0].contains("% moles, try {number}")
    expect again.lines()[1] == " g give up this try and go back to the review"
    expect again.lines()[2..]
      == dealt.replace("Safe: 3 points. Shorter too: 1 more.", "Only try 1 scores.").lines()[2..]
  }
}

test "t does nothing while digging, during the film or once the week is over" {
  var app = monday()
  match each(0..5) {
    0 => _ = screen(edit app, " l")
    1 => _ = screen(edit app, "{perfect_monday}\r")
    2 => _ = screen(edit app, "{perfect_monday}\r\rr")
    3 => _ = screen(edit app, "{perfect_monday}\r\rt l")
    else => app.game = after_days(Setup { seed: 1 }, 7)
  }

  before = copy app
  _ = screen(edit app, "t")
  expect app == before
}

test "a later try has the film, and then its own verdict and lesson, with no points" {
  var app = App { game: Game(seed_8) }
  first = screen(edit app, "{losing_keys}\r\rs")
  expect first.contains("You: east-west loop, 4 flips") and not first.contains(", try")

  film = screen(edit app, "t{safe_keys}\r")
  expect film.contains("The decoder's turn") and film.contains("6% moles, try 2")
  review = screen(edit app, "\r")
  expect review.contains("You: safe, 3 flips") and review.contains("Decoder: safe, 3 flips")
  expect review.lines()[22] == "Perfect: no repair is shorter than yours. Only try 1 scores."
  expect review.lines()[0] == first.lines()[0].replace("moles       ", "moles, try 2")

  next_day = screen(edit app, "\r")
  expect next_day.contains("Tuesday") and not next_day.contains(", try")
  expect replay.arguments(app.game) == "replay --seed 8 {lost_monday}t{safe_monday}e"
}

test "the guide gives the points on the first try, and then says that only that one scores" {
  var app = App { game: Game(seed_8) }
  expect screen(edit app, "").lines()[19].trim() == "Safe: 3 points. Shorter too: 1 more."
  expect screen(edit app, "{losing_keys}\r\rt").lines()[19].trim() == "Only try 1 scores."
}

test "a try's screens offer or award points exactly when it goes into the score" (
  seed: u64,
  gives_up: [Bool; 4],
) {
  set_time_limit(120s)
  var app = App { game: after_days(Setup { seed, side: 5 }, each(0, 1)) }
  for is_given_up in gives_up {
    dealt = screen(edit app, "")
    if is_given_up { _ = screen(edit app, "gt") }
    scored_before = app.game.scored_tries().size
    clear_hills(edit app.game)
    cleared = screen(edit app, "")
    review = screen(edit app, "\r\r")
    scores = app.game.scored_tries().size > scored_before
    for text in [dealt, cleared, review] {
      expect (text.contains("points") or text.contains("You +")) == scores
      expect text.contains("Only try 1 scores.") != scores
    }

    _ = screen(edit app, "t")
  }
}

test "g goes back to the review of the last try, with no film, and its keys work as before" {
  var app = App { game: Game(seed_8) }
  _ = screen(edit app, each("{losing_keys}c\r\r", "{losing_keys}\r\rt{safe_keys}\r\rjl"))
  var stayed = copy app
  _ = screen(edit app, each("tg", "st lcg", "t{safe_keys}g"))
  for keys in ["", "s", "l", "r", "\r", "g", "t", "g", "\r"] {
    expect screen(edit app, keys) == screen(edit stayed, keys)
  }

  expect screen(edit app, "").contains("Tuesday")
}

test "g does nothing on a first try, in a film or a review, or once the week is over" {
  var app = monday()
  match each(0..5) {
    0 => _ = screen(edit app, " lc")
    1 => _ = screen(edit app, "{perfect_monday}\r\rt{perfect_monday}\r")
    2 => _ = screen(edit app, "{perfect_monday}\r\rt{perfect_monday}\r\rsl")
    3 => _ = screen(edit app, "{perfect_monday}\r\rt{perfect_monday}\r\r\r l")
    else => app.game = after_days(Setup { seed: 1 }, 7)
  }

  before = copy app
  expect not screen(edit app, "g").contains("give up") and app == before
}

test "a later try names g at every side" {
  var app = cleared_garden(1, each(3, 9, 10, 19, 32))
  expect screen(edit app, "\r\rt").contains(" g give up this try and go back to the review\n")
}

test "c puts the cursor in the middle" {
  var app = monday()
  expect screen(edit app, "c").lines()[7].starts_with("   ·   · │[▲]  ·   ·")
}

// Its hills are cleared, and it's ready to be handed in.
fn cleared_garden(seed: u64, side: Int) -> App {
  var app = App { game: Game(Setup { seed, side, moles: 10 }) }
  clear_hills(edit app.game)
  app
}

test "the arrows scroll the film of a garden that's too large for the screen" {
  var app = cleared_garden(5, 12)
  first = screen(edit app, "\r")
  expect first.contains("The decoder's turn")
  expect screen(edit app, "l") != first
  expect screen(edit app, "h") == first
}

// A screen's size, and how many spots each of its two panes has room for.
type Layout { size: (Int, Int), columns: Int, rows: Int }

// Between them, these have gardens that fit both ways, one way and neither.
type PaneSide = Int where 7 <= it <= 14

const layouts = [
  Layout { size: (80, 24), columns: 9, rows: 9 },
  Layout { size: (80, 34), columns: 9, rows: 14 },
  Layout { size: (116, 24), columns: 14, rows: 9 },
]

// Returns the rows of the two pictures in the film or the review. Each has half of the screen's
// width but for a margin of one column, and the right half gets any odd column. There are two lines
// above them and three below.
fn pictures(text: Str, width: Int) -> List<List<List<Char>>> {
  lines = text.lines()
  rows = lines[2..lines.size - 3].map(line => line.pad_end(200).char_list())
  half = width / 2
  [rows.map(row => copy row[1..=half]), rows.map(row => copy row[half + 1..])]
}

// Returns whether there's a hill at each spot that's shown, by picture, row and column.
fn hills_shown(text: Str, width: Int) -> List<List<List<Bool>>> {
  pictures(text, width).map(picture => {
    // Spots are two rows and four columns apart, and a blank means that the picture has ended.
    var rows = List<List<Bool>>()
    for y in 1..picture.size by 2 {
      marks = picture[y].chunks(4).filter_map(cell => cell.get(2))
      count = marks.count(mark => mark != ' ')
      if count == 0 { continue }
      expect rows.size == y / 2 and not marks[..count].has(' ')
      rows.push(marks[..count].map(mark => mark == '▲'))
    }

    rows
  })
}

fn keep_last_shots(edit app: App, count: Int) {
  playing = app.film else panic("the film isn't playing")
  shots: List<Shot> = [playing.shot]
  app.film = Film.from_shots((shots + playing.later_shots).last_items(count))
}

test "at any point after a hand-in, an arrow moves both pictures by one spot" (
  seed: u64,
  side: PaneSide,
  arrow: Arrow,
  shots_left: u8,
) {
  set_time_limit(120s)
  layout = each(layouts)
  var app = cleared_garden(seed, side)
  _ = screen(edit app, "\r")

  // With no shots left, it's the review.
  keep_last_shots(edit app, each(0, shots_left % 32 + 1))
  if app.film is none { app.comparison = each(Comparison.all) }
  unturned = copy app
  before = hills_shown(screen(edit app, "", layout.size), layout.size.0)
  after = hills_shown(screen(edit app, "{Char(arrow.move.letter)}", layout.size), layout.size.0)
  expect app == App { ..unturned, corner: app.corner }
  for pane in 0..2 {
    for row in 1..min(side, layout.rows) - 1 {
      for column in 1..min(side, layout.columns) - 1 {
        expect after[pane][row][column]
          == before[pane][row + arrow.direction.dy][column + arrow.direction.dx]
      }
    }
  }
}

test "after c, a garden that's too large for the screen is still shown around the cursor" {
  var app = cleared_garden(5, 20)
  board = app.game.board
  (x, y) = (board.torus().column(board.cursor), board.torus().row(board.cursor))
  review = screen(edit app, "c\r\r")
  expect hills_shown(review, 80)[0][4]
    == List.filled_by(9, column => board.first_hills.has(board.torus().spot_at(x + column - 4, y)))
}

test "the film and the review show the true hills around c's spot, unless that hides the loop" (
  seed: u64,
  side: PaneSide,
) {
  set_time_limit(120s)
  layout = each(layouts)
  var app = cleared_garden(seed, side)
  (board, torus) = (app.game.board, app.game.board.torus())
  (columns, rows) = (min(side, layout.columns), min(side, layout.rows))
  var middle = board.cursor
  for keys in ["c\r", "\r", "s", "r"] {
    hills = hills_shown(screen(edit app, keys, layout.size), layout.size.0)
    if keys == "\r" and hides_the_loop(app.game.scored_tries()[0].outcome, middle, columns, rows) {
      middle = torus.spot_at(torus.column(app.corner) + side / 2, torus.row(app.corner) + side / 2)
    }

    (left, top) = (torus.column(middle) - columns / 2, torus.row(middle) - rows / 2)
    for pane in 0..2 {
      for row in 0..rows {
        for column in 0..columns {
          expect hills[pane][row][column]
            == board.first_hills.has(torus.spot_at(left + column, top + row))
        }
      }
    }
  }
}

// Whether the player lost, or else the decoder, and nothing around that spot is drawn in red.
fn hides_the_loop(outcome: Outcome, middle: Spot, columns: Int, rows: Int) -> Bool {
  attempts: List<Attempt> = [outcome.player, outcome.decoder]
  loser = attempts.first_where(attempt => attempt.verdict != :safe) else return false
  torus = outcome.moles.torus
  corner = torus.spot_at(torus.column(middle) - columns / 2, torus.row(middle) - rows / 2)
  not scenes.revealed(Window { torus, corner, columns, rows }, outcome.moles, loser)
    .text()
    .contains("█")
}

test "the review of a 12×12 garden opens on the loop, and says how much it shows" {
  moves = replay.parse_moves("sllnsknsjnsjnsjnslnshnsljnsknsknslllnsll")
  var app = App { game: Game.replay(Setup { seed: 295, side: 12, moles: 6 }, moves) }
  review = screen(edit app, "\r\r")
  expect review.contains("You: east-west loop")
  expect review.lines()[2..21].any(line => line.char_list().first_items(40).has('█'))
  expect review.contains("9×9 of 12×12") and not review.contains("…")
}

// Gives the film the time to play to its end, and returns the screen after it.
fn after_the_film(edit app: App, size: (Int, Int)) -> Text {
  var session = ui.Session.new(size)
  keep_last_shots(edit app, 1)
  _ = render(edit session, edit app)
  session.advance(1s)
  render(edit session, edit app).text()
}

// On these screens, a picture has room for 2 to 5 columns and 1 to 5 rows, so it's easy to miss a
// loop.
type FewColumns = Int where 20 <= it <= 47
type FewRows = Int where 8 <= it <= 17

test "however a review opens, it shows some of my loop, or else some of the decoder's" (
  seed: u64,
  side: PaneSide,
  columns: FewColumns,
  rows: FewRows,
  turns: List<Arrow>,
) {
  set_time_limit(120s)
  var app = cleared_garden(seed, side), keys = ""
  for arrow in turns.first_items(6) { keys.push(arrow.move.letter) }
  size = (columns, rows)
  _ = screen(edit app, "c\r{keys}", size)
  outcome = app.game.scored_tries()[0].outcome
  for way in ["\r", "{keys}sr\r", "{keys}stg", "{keys}sr"] {
    var review = screen(edit app, way, size)
    if app.film is not none { review = after_the_film(edit app, size) }
    has_red = pictures(review, columns).map(picture => picture.any(row => row.has('█')))
    if outcome.player.verdict != :safe {
      expect has_red[0]
    } else {
      expect has_red[1] == (outcome.decoder.verdict != :safe)
    }
  }
}

type ManyColumns = Int where 80 <= it <= 120
type ManyRows = Int where 24 <= it <= 35

test "a review shows one part of the garden twice, and gives its size unless it's the whole" (
  seed: u64,
  side: PaneSide,
  columns: ManyColumns,
  rows: ManyRows,
) {
  set_time_limit(120s)
  var app = cleared_garden(seed, side)
  _ = screen(edit app, "\r\r")

  // At 83 columns, one half of the screen has room for a tenth spot and the other hasn't.
  for size in [(columns, rows), (80, rows), (83, 24), (80, 24)] {
    review = screen(edit app, "", size)
    shown = hills_shown(review, size.0)
    expect shown[0] == shown[1] and not review.contains("…")
    (across, down) = (shown[0][0].size, shown[0].size)
    if across == side and down == side {
      expect not review.contains(" of {side}×{side}")
    } else {
      expect review.replace("\n", " ").contains(" {across}×{down} of {side}×{side}")
    }
  }
}

test "the last screen has the score" {
  var app = App { game: after_days(Setup { seed: 1 }, 7) }
  text = screen(edit app, "")
  expect text.contains("You 9  Decoder 24") and text.contains("The decoder wins the week.")
  expect text.contains("Lost days: ")
}

test "any keys work on a screen of any size" (columns: u8, rows: u8, choices: List<u8>) {
  var app = monday()
  if each(false, true) { clear_hills(edit app.game) }
  var keys = "\r"
  for choice in choices.first_items(12) { keys.push("hjkl \tucrstg\r"[choice % 13]) }
  _ = screen(edit app, keys, (columns % 100, rows % 30))
  expect app.corner < app.game.board.torus().spot_count()
}
