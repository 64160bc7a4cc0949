import cli
import io
import screen_io { ScreenIo }
import system
import terminal
import extra/term_ui as ui
import ./display/replay
import ./display/report
import ./game/game { Game, PlayMoles, PlaySide, Setup }
import ./game/outcome { Comparison }
import ./garden/torus { Side }
import ./garden/tunnels { Percent }
import ./practice/practice { GardenCount, Method }
import ./screens/app { App }
import ./screens/view

// Moles on a Doughnut: close hidden mole tunnels from their ends alone, and beat the decoder.
data Options { command: Command? }

type Command =
  | play(Play)                    // play a week of gardens, which is the default
  | replay(moves: Text?, Replay)  // print a game again, from the line that it ended with
  | practice(Practice)            // score a decoder on many random gardens

data Play {
  seed: u64? = none,         // which gardens to play, random by default
  side: PlaySide? = none,    // spots along each side, for every day
  moles: PlayMoles? = none,  // the chance that an edge is dug, for every day
}

data Replay {
  seed: u64,          // the game's seed
  side: PlaySide?,    // the game's --side, if it had one
  moles: PlayMoles?,  // the game's --moles, if it had one
  shortest: Bool,     // show the shortest repair in place of the decoder's
}

data Practice {
  gardens: GardenCount = 50_000,  // how many gardens to score in each row
  side: List<Int>,  // spots along each side, 9 by default (3 to 1024, or to 32 for shortest)
  moles: List<Percent>,  // the chance that an edge is dug, 8 by default
  seed: u64 = 1,  // which gardens to use
  decoder: Method = :union_find,  // which decoder to score
}
  // The side's range depends on the decoder, so that a refusal names the limit that applies.
  where decoder != :shortest or side.all(each => PlaySide.of(each) is not none),
    "--side must be 3 to 32 with --decoder shortest",
    side.all(each => Side.of(each) is not none), "--side must be 3 to 1024"

Options is cli.Cli { command as "COMMAND" }

Play is cli.Cli {
  seed as "--seed N", side as "--side N", moles as "--moles PERCENT"
}

Replay is cli.Cli {
  seed as "--seed N", side as "--side N", moles as "--moles PERCENT"
}

Practice is cli.Cli {
  gardens as "--gardens N",
  side as "--side N",
  moles as "--moles PERCENT",
  seed as "--seed N",
  decoder as "--decoder"
}

// How long the program has to finish after a signal such as SIGTERM.
const time_to_stop = 5s

// A random seed is below this, so that it's easy to pass on.
const random_seeds = 1_000_000

fn run_game(options: Play) -> u8 {
  seed = options.seed else u64(Random.below(random_seeds))
  var app = App { game: Game(Setup { seed, side: options.side, moles: options.moles }) }
  (ending, received) = terminal.full_screen(time_to_stop, screen => with ScreenIo = screen.io() {
    ui.run(edit app, ui.Options { uses_mouse: false }, (edit draft, edit provider) => {
      with ui.View = edit provider { view.show(edit draft) }
    })
  }) catch e {
    return io.report(1, "moles: can't use the terminal: {e}")
  }

  // This takes effect when main returns.
  if received is some(signal) { Signals.exit_with_signal(signal) }

  for line in report.score_lines(app.game) { Console.print(line) }
  Console.print("")
  for line in replay.instructions(app.game) { Console.print(line) }
  match ending {
    :quit => 0
    :interrupted => 130  // as a shell reports Ctrl-C
  }
}

fn run_replay(letters: Str, options: Replay) -> u8 {
  moves = replay.parse_moves(letters) catch e {
    letter = "{e.letter}"
    known = system.unquoted_line(replay.move_letters())
    return io.report(2, "moles: {letter} isn't a move; the moves are {known}")
  }

  setup = Setup { seed: options.seed, side: options.side, moles: options.moles }
  comparison: Comparison = if options.shortest { :shortest } else { :decoder }
  for line in replay.transcript(Game.replay(setup, moves), comparison) { Console.print(line) }
  0
}

fn run_practice(options: Practice) -> u8 {
  sides: List<Side> = if options.side.is_empty() {
    [9]
  } else {
    options.side.map(side => Side(side))
  }

  rates: List<Percent> = if options.moles.is_empty() { [8] } else { options.moles }
  start = Clock.monotonic()
  Console.print(practice.heading)
  practice.run_table(sides, rates, options.gardens, options.seed, options.decoder, line => {
    Console.print(line)
    _ = Stdout.flush()  // A large table takes a while, so show each row as it's ready.
  })

  // The time goes to standard error, so that the output depends only on the options.
  io.report(0, "Scored in {(Clock.monotonic() - start).ms()} ms.")
}

fn main() -> u8 {
  options = cli.read<Options>("moles") catch e { return cli.report(e) }
  match options.command else Command.play(Play {}) {
    :play(chosen) => run_game(chosen)
    :replay(letters, chosen) => run_replay(letters else "", chosen)
    :practice(chosen) => run_practice(chosen)
  }
}
