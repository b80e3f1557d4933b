// Helpers that read a printed page, as a player would. They share no code with what lays it out.
import ./geometry { Square }

// Two spaces or more part a table's cells. Empty cells are left out.
pub fn cells(row: Str) -> List<Text> {
  row.split_text("  ").map(cell => "{cell.trim()}").filter(cell => not cell.is_empty())
}

// The rows of a morning log's table. Only they begin with two spaces and a time, as in "  23:24".
pub fn flash_rows(log: [Text]) -> List<Text> {
  log.filter(line => line.get(4) == ':' and line[2].is_digit())
}

// The three characters that show a square. `map` begins with the line of column letters, and each
// row begins with three characters for its number.
pub fn map_cell(map: [Text], square: Square) -> Str {
  map[square.row + 1][3 + 3 * square.column..][..3]
}

// Puts each crew's part of a plan on one line. It's wrapped to hang beside "Ada: " or "Ben: ".
pub fn unwrapped(plan: Str) -> Text { plan.replace("\n     ", " ") }

// Just the words, without the line breaks and padding between them.
pub fn single_spaced(text: Str) -> Text { text.words().list().join(" ") }
