// What the player reads on leaving a saved summer: its day, and how to go on with it.
import ./page { Page }
import ./summer

// This isn't wrapped, so that the name can be copied.
pub fn farewell(day: Size, name: Str) -> Page {
  word = as_typed(name)
  Page { lines: ["Saved on day {day + 1} of {summer.nights}. To go on, start with --save {word}."] }
}

// How a file's name is typed in a shell. `shlex.quote` would leave more characters bare.
fn as_typed(name: Str) -> Text {
  // The command line would take this for an option.
  path = if name.starts_with("-") { "./{name}" } else { "{name}" }
  if path.bytes.all(c => c is 'a'..='z' | 'A'..='Z' | '0'..='9' | '.' | '_' | '-' | '/') {
    return path
  }

  "'{path.replace("'", `'\''`)}'"
}

expect as_typed("-july") == "./-july" and as_typed("-my july") == "'./-my july'"
