import cli
import io
import ./practice { GardenCount, Trial }
import ./torus { Side, Torus }
import ./tunnels { Percent }

// Moles on a Doughnut: close hidden mole tunnels from their ends alone, and beat the decoder.
data Options { command: Command }

type Command =
  | practice(Practice)  // score the decoder on many random gardens

data Practice {
  gardens: GardenCount = 50_000,  // how many gardens to score in each row
  side: List<Side>,               // spots along each side, 9 by default
  moles: List<Percent>,           // the chance that an edge is dug, 8 by default
  seed: u64 = 1,                  // which gardens to use
}

Options is cli.Cli { command as "COMMAND" }

Practice is cli.Cli {
  gardens as "--gardens N", side as "--side N", moles as "--moles PERCENT", seed as "--seed N"
}

fn run_practice(options: Practice) -> u8 {
  sides: List<Side> = if options.side.is_empty() { [9] } else { options.side }
  rates: List<Percent> = if options.moles.is_empty() { [8] } else { options.moles }
  start = Clock.monotonic()
  Console.print(practice.heading)
  for moles in rates {
    for side in sides {
      trial = Trial { torus: Torus { side }, moles, gardens: options.gardens, seed: options.seed }
      Console.print(trial.report(trial.run()))
      _ = Stdout.flush()  // A large table takes a while, so show each row as it's ready.
    }
  }

  // The time goes to standard error, so that the output depends only on the options.
  io.report(0, "Scored in {(Clock.monotonic() - start).ms()} ms.")
}

fn main() -> u8 {
  options = cli.read<Options>("moles") catch e { return cli.report(e) }
  match options.command {
    :practice(chosen) => run_practice(chosen)
  }
}
