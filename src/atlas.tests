import ./geometry

expect relief.size == geometry.rows and relief.all(row => row.size == geometry.columns)

expect Town.jasper.road_km(:kiowa) == 240
expect Town.fossil.road_km(:nolan) == 338
expect Town.ione.skyline(:west) == :mountains
expect Town.kiowa.skyline(:south) == :hills
expect Town.kiowa.skyline(:north) == :plain

test "roads run along a row, a column or a diagonal" {
  for (from, to) in roads {
    across = (to.column - from.column).abs()
    down = (to.row - from.row).abs()
    expect across == 0 or down == 0 or across == down
  }
}

// These equations have only one solution, so they test the search without repeating it.
test "each drive is the best of the drives that begin with one road" {
  both_ways = roads + roads.map(((from, to)) => (to, from))
  for start in Town.all {
    for end in Town.all {
      choices = both_ways.filter(road => road.0 == start).map(((_, next)) => {
        start.square().center().to(next.square().center()).km() + next.road_km(end)
      })

      expect Int(start.road_km(end)) == if start == end { 0 } else { choices.min() }
    }
  }
}

test "a town's skyline is the next square of the map in that direction" {
  steps = [(0, -1), (1, -1), (1, 0), (1, 1), (0, 1), (-1, 1), (-1, 0), (-1, -1)]
  for town in Town.all {
    for (east, south) in steps {
      mark = relief[town.row + south][town.column + east]
      skyline = town.skyline(geometry.Offset { east, south }.compass())
      expect (skyline == :hills) == (mark == 'n') and (skyline == :mountains) == (mark == '^')
    }
  }
}
