test "a road hides no hill and no other road" {
  var blank = Chart()
  blank.cells = blank.cells.map(row => row.map(_ => ""))
  var paved = Set<Square>()
  for (from, to) in atlas.roads {
    var chart = copy blank
    chart.draw_road(from, to)
    for row, cells in chart.cells {
      for column, cell in cells {
        if cell.is_empty() { continue }
        square = Square { column, row }
        expect atlas.terrain(square) == :plain and not paved.has(square)
        paved.add(square)
      }
    }
  }
}

test "the map fits a terminal, and puts each town under its letter" {
  lines = Chart().lines()
  expect lines.all(line => line.size <= 80)
  for town in Town.all {
    at = lines[town.row + 1].find_bytes(town.title[..3]) else panic("{town} isn't on its row")
    expect Char(lines[0][at + 1]) == geometry.column_letter(town.column)
  }
}

test "two crews in one town share a mark" {
  var chart = Chart()
  chart.mark_crews(:kiowa, :kiowa)
  expect chart.cells[8][14] == "A+B"
}
