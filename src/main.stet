import cli
import io
import system
import ./page { Page }
import ./save_file { Refusal, SaveFile }
import ./session { Session }
import ./summer

// Lead an expedition to photograph the red flashes above thunderstorms. Type help in the game.
data Options {
  seed: u32?,       // the same seed gives the same summer's weather
  save: cli.File?,  // save the summer in FILE as you play, or go on with the one that's there
}

Options is cli.Cli { seed as "--seed N", save as "--save FILE" }

// A new game's seed is short enough to pass to a friend.
const fresh_seeds = 1_000_000

fn show(page: Page) {
  for line in page.lines { Console.print(line) }
  Console.print("")
}

// The end of the input is taken as quitting.
fn next_line(edit input: io.Reader) -> Text { input.read_line()?.utf8_lossy() else "quit" }

fn new_session(seed: u32?) -> Session { Session(seed else u32(Random.below(fresh_seeds))) }

fn play(seed: u32?) {
  claim never uses files except [io.stdin, io.Reader.read_line]

  var session = new_session(seed), input = io.stdin()
  show(session.opening())
  while not session.is_over() { show(session.respond(next_line(edit input))) }
}

fn play_saved(name: cli.File, seed: u32?) {
  var (file, found) = save_file.open(name.path(), must_be_new: seed is not none)
  is_new = found is none
  var session = found else new_session(seed), input = io.stdin()

  // An old summer is saved again, so that a file that can't be written is refused before any play.
  if not session.is_over() { file.save(session) }
  show(if is_new { session.opening() } else { session.reopening() })
  while not session.is_over() {
    show(respond_and_save(edit session, next_line(edit input), edit file, name.text()))
  }
}

fn respond_and_save(edit session: Session, line: Str, edit file: SaveFile, name: Str) -> Page {
  proved require not session.is_over()

  // There's no reply to print until the summer that the line led to has been saved.
  claim Session.respond.calls.size == 1
  claim if succeeds and not session.has_quit {
    last SaveFile.save_if_changed(_, kept) returned _ and identical(kept, session)
  }

  // It only says "Saved" once it has made sure that the file still holds the last save.
  claim if succeeds and session.has_quit { last SaveFile.ensure_holds_last_save returned _ }

  // It's the reply of a game that isn't saved, but for `quit`, which shows only the day.
  claim if succeeds {
    if session.has_quit {
      result == farewell(session.game.day(), name)
    } else {
      last Session.respond(_, typed) returned page and typed == line and result == page
    }
  }

  // A summer that has been quit is never saved, since it couldn't go on.
  claim before SaveFile.save_if_changed(_, kept) { not kept.has_quit }

  reply = session.respond(line)
  if session.has_quit {
    file.ensure_holds_last_save()
    return farewell(session.game.day(), name)
  }

  file.save_if_changed(session)
  reply
}

// This stands in for the ending, whose seed would give away the nights to come. It isn't wrapped,
// so that the name can be copied.
fn farewell(day: Size, name: Str) -> Page {
  word = as_typed(name)
  Page { lines: ["Saved on day {day + 1} of {summer.nights}. To go on, start with --save {word}."] }
}

// How a file's name is typed in a shell. `shlex.quote` would leave more characters bare.
fn as_typed(name: Str) -> Text {
  // The command line would take this for an option.
  path = if name.starts_with("-") { "./{name}" } else { "{name}" }
  if path.bytes.all(c => c is 'a'..='z' | 'A'..='Z' | '0'..='9' | '.' | '_' | '-' | '/') {
    return path
  }

  "'{path.replace("'", `'\''`)}'"
}

fn describe(refusal: Refusal) -> LogLine {
  match refusal {
    :already_exists => "it already exists, and --seed is only for a new summer"
    :unreadable(reason) => "it can't be read: {reason}"
    :unwritable(reason) => "it can't be written: {reason}"
    :not_rolled_back(reason) => "it can't be written: {reason}. It may hold the last command"
    :not_a_save => "it isn't a saved summer, or it's damaged"
    :in_use => "another running game has it open"
    :changed => "it can't be written: another file has been put in its place"
  }
}

pub fn main() -> u8 {
  options = cli.read<Options>("sprites") catch e { return cli.report(e) }
  {
    if options.save is some(name) {
      play_saved(name, options.seed) catch Refusal(refusal) {
        return io.report(2, "sprites: {system.unquoted_line(name.text())}: {describe(refusal)}")
      }
    } else {
      play(options.seed)
    }
  } catch e {
    return io.report(2, "sprites: {e}")
  }

  0
}
