test describe_moon {
  Moon { age: 0 }  => "none tonight"
  Moon { age: 7 }  => "45% lit, up 21:00-22:36, in the W"
  Moon { age: 15 } => "100% lit, up 21:00-05:00, moving from SE to W"
  Moon { age: 23 } => "45% lit, up 01:24-05:00, moving from E to SE"
  Moon { age: 28 } => "none tonight"
}

expect region(Point { east: 0, south: 0 }) == "north-west"
expect region(Point { east: 959, south: 320 }) == "east"

test "a briefing lists every forecast storm, and marks the map where it is" (seed: u16) {
  game = Expedition(seed)
  page = briefing(game)
  expect page.lines.all(line => line.size <= 80)
  for index, sky in game.tonight() {
    for storm in sky.storms {
      expect page.text().contains(describe_storm(storm))
      square = storm.anvil.center.square() else panic("off the map")
      cell = page.lines[square.row + 2][3 + 3 * square.column..][..3]
      expect cell.contains("{index + 1}") or game.crews.any(crew => crew.town.square() == square)
    }
  }
}

test "a forecaster's own map shades its storms" (seed: u16, forecaster: Forecaster) {
  game = Expedition(seed)
  is_shaded = forecast_map(game, forecaster).lines[1..=16].any(line => line.has('#'))
  expect is_shaded == not game.tonight()[Int(forecaster)].storms.is_empty()
}

test "nobody has a record on the first day" {
  expect track_records(Expedition(1)).lines
    .has("  Model   0     0             0          -       -")
}
