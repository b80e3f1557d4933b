import cli
import io
import ./page { Page }
import ./session { Session }

// Lead an expedition to photograph the red flashes above thunderstorms. Type help in the game.
data Options {
  seed: u32?,  // the same seed gives the same summer's weather
}

Options is cli.Cli { seed as "--seed N" }

// A new game's seed is short enough to pass to a friend.
const fresh_seeds = 1_000_000

fn show(page: Page) {
  for line in page.lines { Console.print(line) }
  Console.print("")
}

fn play(seed: u32) {
  var session = Session(seed), input = io.stdin()
  show(session.opening())
  while not session.is_over() {
    // The end of the input is taken as quitting.
    line = input.read_line()?.utf8_lossy() else "quit"
    show(session.respond(line))
  }
}

fn main() -> u8 {
  options = cli.read<Options>("sprites") catch e { return cli.report(e) }
  play(options.seed else u32(Random.below(fresh_seeds))) catch e {
    return io.report(2, "sprites: {e}")
  }

  0
}
