// Draws the road map as lines of text, with three characters for each square.
import ./atlas { Town }
import ./geometry { Square }

pub type Chart { cells: List<List<Text>> }

// Returns the map with only its hills, roads and towns.
pub fn Chart.new() -> Chart {
  var chart = Chart {
    cells: List.filled_by(geometry.rows, row => {
      List.filled_by(geometry.columns, column => ground(Square { column, row }))
    }),
  }

  for (from, to) in atlas.roads { chart.draw_road(from, to) }
  for town in Town.all { chart.mark(town.square(), town.title[..3]) }
  chart
}

fn ground(square: Square) -> Text {
  match atlas.terrain(square) {
    :plain => "   "
    :hills => "nnn"
    :mountains => "^^^"
  }
}

fn Chart.draw_road(edit self, from: Town, to: Town) {
  east = (to.column - from.column).sign()
  south = (to.row - from.row).sign()
  stroke = if south == 0 {
    "---"
  } else if east == 0 {
    " | "
  } else if east == south {
    ` \ `
  } else {
    " / "
  }

  for step in 1..max((to.column - from.column).abs(), (to.row - from.row).abs()) {
    square = Square { column: from.column + step * east, row: from.row + step * south }
    @mark(square, stroke)
  }
}

pub fn Chart.mark(edit self, square: Square, cell: Str) { @cells[square.row][square.column] = cell }

pub fn Chart.mark_crews(edit self, ada: Town, ben: Town) {
  @mark(ada.square(), "[A]")
  @mark(ben.square(), if ada == ben { "A+B" } else { "[B]" })
}

// Fills in around a road or a hill, which still shows in the middle. Towns are left alone.
pub fn Chart.shade(edit self, shading: Char, is_covered: fn(Square) -> Bool) {
  for row in 0..geometry.rows {
    for column in 0..geometry.columns {
      square = Square { column, row }
      if not is_covered(square) or Town.all.any(town => town.square() == square) { continue }
      middle = Char(@cells[row][column][1])
      @mark(square, "{shading}{if middle is ' ' | ':' { shading } else { middle }}{shading}")
    }
  }
}

pub fn Chart.lines(self) -> List<Text> {
  var heading = "  "
  for column in 0..geometry.columns { heading += "  {geometry.column_letter(column)}" }
  var lines: List<Text> = [heading]
  for row, cells in @cells {
    number = "{row + 1}"
    lines.push("{number.pad_start(2)} {cells.join("")} {number}")
  }

  lines.push(heading)
  lines
}
