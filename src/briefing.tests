import ./players
import ./reading { map_cell, single_spaced }
import ./weather { Cloud }

test describe_moon {
  Moon { age: 0 }  => "none tonight"
  Moon { age: 7 }  => "45% lit, up 21:00-22:36, in the W"
  Moon { age: 15 } => "100% lit, up 21:00-05:00, moving from SE to W"
  Moon { age: 23 } => "45% lit, up 01:24-05:00, moving from E to SE"
  Moon { age: 28 } => "none tonight"
}

expect region(Point { east: 0, south: 0 }) == "north-west"
expect region(Point { east: 959, south: 320 }) == "east"

test "a briefing lists every forecast storm, and marks the map where it is" (seed: u16) {
  game = Expedition(seed)
  page = briefing(game)
  expect page.lines.all(line => line.size <= 80)
  for index, sky in game.tonight() {
    for storm in sky.storms {
      expect page.text().contains(describe_storm(storm))
      square = storm.anvil.center.square() else panic("off the map")
      cell = map_cell(page.lines[1..], square)
      expect cell.contains("{index + 1}") or game.crews.any(crew => crew.town.square() == square)
    }
  }
}

test "a forecaster's own map shades its storms" (seed: u16, forecaster: Forecaster) {
  game = Expedition(seed)
  is_shaded = forecast_map(game, forecaster).lines[1..=16].any(line => line.has('#'))
  expect is_shaded == not game.tonight()[Int(forecaster)].storms.is_empty()
}

test "nobody has a record on the first day" {
  expect track_records(Expedition(1)).lines
    .has("  Model   0     0             0          -       -")
}

fn squares() -> List<Square> {
  List.filled_by(24 * 16, i => Square { column: i % 24, row: i / 24 })
}

fn is_over(cloud: Cloud, square: Square, minute: Int) -> Bool {
  gap = square.center().to(cloud.center_at(minute))
  F64(gap.east * gap.east + gap.south * gap.south).sqrt() <= F64(cloud.radius_km)
}

test "all summer, the main map marks the crews, the storms, and cloud where two forecasts agree" {
  for game in players.afternoons(u32(each(1, 2, 3))) {
    map = briefing(game).lines[1..]
    for square in squares() {
      shown = map_cell(map, square)
      has_crew = game.crews.map(crew => crew.town.square() == square)
      calls =
        game.tonight().map(sky => sky.storms.any(storm => storm.anvil.center.square() == square))
      if has_crew.has(true) {
        expect shown == if not has_crew[1] { "[A]" } else if has_crew[0] { "A+B" } else { "[B]" }
      } else if calls.has(true) {
        expect ["1", "2", "3"].map(number => shown.contains(number)) == calls
      } else if Town.all.first_where(town => town.square() == square) is some(town) {
        expect town.title.starts_with(shown)
      } else {
        votes = game.tonight().count(sky => sky.banks.any(bank => is_over(bank, square, 240)))
        expect shown.has(':') == (votes >= 2)
      }
    }
  }
}

test "all summer, a forecaster's map and words are of that forecaster's sky" {
  forecaster = each(Forecaster.all)
  for game in players.afternoons(4) {
    sky = game.tonight()[Int(forecaster)]
    page = forecast_map(game, forecaster)
    for square in squares().filter(square => Town.all.all(town => town.square() != square)) {
      is_stormy =
        sky.storms.any(storm => is_over(storm.anvil, square, (storm.starts + storm.ends) / 2))
      has_cloud = sky.banks.any(bank => is_over(bank, square, 240))
      expect map_cell(page.lines, square).has('#') == is_stormy
      expect map_cell(page.lines, square).has(':') == (has_cloud and not is_stormy)
    }

    words = page.lines[20..]
    expect words[0].starts_with("({Int(forecaster) + 1}) {forecaster.title} ")
    expect words.map(line => line[11..]).join("; ")
      == if sky.storms.is_empty() {
        "no storms"
      } else {
        sky.storms.map(storm => describe_storm(storm)).join("; ")
      }

    expect briefing(game).text().contains(words.join("\n"))
  }
}

test "tomorrow's outlook is the strongest storm in the forecast that the Bureau then gives" {
  days = players.afternoons(u32(each(0, 3, 4)))
  expect days.size == 28
  for day, game in days {
    outlooks = briefing(game).lines
      .filter_map(line => line.strip_prefix("Tomorrow   ").map(rest => "{rest}"))
    expect outlooks.size == if day < 27 { 1 } else { 0 }
    if day == 27 { break }
    storms = days[day + 1].tonight()[0].storms
    strongest =
      storms.filter(storm => storms.all(other => Int(other.strength) <= Int(storm.strength)))
    expect (outlooks[0] == "looks quiet") == storms.is_empty()
    expect storms.is_empty() or strongest.any(storm => {
      outlooks[0] == "perhaps a {storm.strength} storm in the {region(storm.anvil.center)}"
    })
  }
}

test "the map has nine regions" {
  expect [20, 480, 940]
      .flat_map(east => [20, 320, 620].map(south => region(Point { east, south })))
      .join(", ")
    == "north-west, west, south-west, north, middle of the map, south, north-east, east, south-east"
}

test "all summer, the track records print each forecaster's own figures" {
  for game in players.afternoons(0)[1..] {
    rows = track_records(game).lines.map(line => single_spaced(line))
    for forecaster in Forecaster.all {
      record = game.record(forecaster)
      way = record.correction() else continue
      expect rows.has(
        "{forecaster.title} {record.errors.size} {record.false_alarms} {record.surprises} {record.average_error_km() else 0} km {way.km()} km {way.compass().label} of the call"
      )
    }
  }
}

test "all summer, the briefing gives tonight's moon" {
  nights = summer.make_weather(3)
  for day, game in players.afternoons(3) {
    expect briefing(game).lines.has("Moon       {describe_moon(nights[day].sky.moon)}")
  }
}
