// The lines that tests type.

pub table Line | text: Str {
  go           | "go"
  far          | "ada dunning p8 long"
  near         | "ben jasper"
  aim          | "both p8 22:15-04"
  lens         | "ben long"
  rest         | "both rest"
  undo         | "undo"
  map          | "map hattie"
  plan         | "plan"
  log          | "log"
  last         | "map last"
  record       | "record"
  mistake      | "ada nowhere"
}
