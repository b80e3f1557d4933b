import cli
import io
import system
import ./autosave { respond_and_save }
import ./page { Page }
import ./save_file { Refusal, SaveFile }
import ./session { Session }

// Lead an expedition to photograph the red flashes above thunderstorms. Type help in the game.
data Options {
  seed: u32?,       // the same seed gives the same summer's weather
  save: cli.File?,  // save the summer in FILE as you play, or go on with the one that's there
}

Options is cli.Cli { seed as "--seed N", save as "--save FILE" }

// A new game's seed is short enough to pass to a friend.
const fresh_seeds = 1_000_000

fn show(page: Page) {
  for line in page.lines { Console.print(line) }
  Console.print("")
}

// The end of the input is taken as quitting.
fn next_line(edit input: io.Reader) -> Text { input.read_line()?.utf8_lossy() else "quit" }

fn new_session(seed: u32?) -> Session { Session(seed else u32(Random.below(fresh_seeds))) }

fn play(seed: u32?) {
  claim never uses files except [io.stdin, io.Reader.read_line]

  var session = new_session(seed), input = io.stdin()
  show(session.opening())
  while not session.is_over() { show(session.respond(next_line(edit input))) }
}

fn play_saved(name: cli.File, seed: u32?) {
  var (file, found) = save_file.open(name.path(), must_be_new: seed is not none)
  is_new = found is none
  var session = found else new_session(seed), input = io.stdin()

  // An old summer is saved again, so that a file that can't be written is refused before any play.
  if not session.is_over() { file.save(session) }
  show(if is_new { session.opening() } else { session.reopening() })
  while not session.is_over() {
    show(respond_and_save(edit session, next_line(edit input), edit file, name.text()))
  }
}

pub fn main() -> u8 {
  options = cli.read<Options>("sprites") catch e { return cli.report(e) }
  {
    if options.save is some(name) {
      play_saved(name, options.seed) catch Refusal(refusal) {
        return io.report(2, "sprites: {system.unquoted_line(name.text())}: {refusal.message()}")
      }
    } else {
      play(options.seed)
    }
  } catch e {
    return io.report(2, "sprites: {e}")
  }

  0
}
