// Helpers that type lines into a new game, and the lines that generated tests draw from.
import ./session { Session }

pub fn after_typing(lines: [Str], seed: u32 = 1) -> Session {
  var session = Session(seed)
  for line in lines { _ = session.respond(line) }
  session
}

// The crews have stayed in bed until this day, which counts from 1.
pub fn on_day(day: Int, seed: u32 = 1) -> Session { after_typing(List.filled(day - 1, "go"), seed) }

// Each reply is just as it's printed, line breaks and all.
pub fn replies(lines: [Str], seed: u32 = 1) -> List<Text> {
  var session = Session(seed)
  lines.map(line => session.respond(line).text())
}

// The reply to the last line.
pub fn reply(lines: [Str], seed: u32 = 1) -> Text { replies(lines, seed)[lines.size - 1] }

// The three tables below share some lines, but each is the mix that its own tests need. A row
// that's added to one makes its others rarer, so a single table would test each subject less.

// For the tests of layout. These bring up the different kinds of page, so most of them only look.
pub table PageLine | text: Str {
  go               | "go"
  briefing         | ""
  model            | "map model"
  last             | "map last"
  log              | "log"
  record           | "record"
  scout            | "scout x16"
  far              | "ada dunning p8 long"
  near             | "ben jasper"
  aim              | "both p8 22-04"
  rest             | "both rest"
  undo             | "undo"
  rules            | "rules"
  help             | "help"
}

// For the tests of saving. About half of these can change the game, and so have to be saved. The
// others have to write nothing, and most of them show what was saved.
pub table SavingLine | text: Str {
  go                 | "go"
  far                | "ada dunning p8 long"
  near               | "ben jasper"
  aim                | "both p8 22:15-04"
  lens               | "ben long"
  rest               | "both rest"
  undo               | "undo"
  map                | "map hattie"
  plan               | "plan"
  log                | "log"
  last               | "map last"
  record             | "record"
  mistake            | "ada nowhere"
}

// For the test of `undo`, which is here twice so that it's drawn more often. Most of the rest are
// orders, including some that may be refused or change nothing, and so mustn't count.
pub table UndoLine | text: Str {
  undo             | "undo"
  capitals         | "UNDO"
  far              | "ada tipton p8 long"
  farther          | "both alder"
  near             | "ben jasper"
  aim              | "both p8 22:15-04"
  own_town         | "both l12"
  lens             | "ben long"
  wide             | "both wide"
  rest             | "both rest"
  mistake          | "ada nowhere"
  scout            | "scout k7"
  go               | "go"
}
