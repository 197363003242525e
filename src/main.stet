import cli
import io
import ./help
import ./session { Session }

// Words Under the Dolphins: restore a lost town's mosaic inscriptions.
// Type 'help' in the game.
data Options {
  town: Int?,  // which town to dig. A number always has the same history
}

Options is cli.Cli { town as "--town NUMBER" }

// A town that's picked at random gets a number that's short enough to pass on to a friend.
const random_towns = 100_000

fn play(seed: Int) {
  var sitting = Session(seed), input = io.stdin()
  Console.print(help.welcome(seed) + "\n")
  while not sitting.is_over {
    typed = input.read_line() else return
    line = typed.utf8_lossy()
    if not line.is_blank() { Console.print("\n{sitting.respond(line)}\n") }
  }
}

fn main() -> u8 {
  options = cli.read<Options>("dolphins") catch e { return cli.report(e) }
  play(options.town else Random.below(random_towns)) catch e {
    return io.report(1, "dolphins: {e}")
  }

  0
}
