// What the player studies in the afternoon: the map, the forecasts and the forecasters' records.
import ./atlas { Town }
import ./chart { Chart }
import ./crew { Name }
import ./expedition { Expedition }
import ./forecast { Forecaster }
import ./geometry { Point, Square }
import ./grants
import ./hours
import ./moon { Moon }
import ./page { Page, place_label }
import ./summer
import ./weather { Sky, Storm }

pub fn briefing(game: Expedition) -> Page {
  var page = Page {}
  page.heading("Day {game.day() + 1} of {summer.nights}, afternoon")
  page.add_lines(combined_chart(game).lines())
  page.say("[A] Ada, [B] Ben, (1) forecast storm, ::: likely cloud, nnn hills, ^^^ peaks", "   ")
  page.blank()
  for forecaster in Forecaster.all {
    add_forecast(edit page, forecaster, forecaster.sky_in(game.tonight()))
  }

  page.say(describe_moon(forecast.moon_in(game.tonight())), "Moon       ")
  if game.outlook() is some(sky) { page.say(describe_outlook(sky), "Tomorrow   ") }
  page.blank()
  add_status(edit page, game)
  page
}

// Shows every forecaster's storms, and cloud where at least two of them expect it.
fn combined_chart(game: Expedition) -> Chart {
  forecasts = game.tonight()
  var chart = Chart(), numbers = Map<Square, List<Int>>()
  chart.shade(':', square => forecasts.count(sky => is_cloudy(sky, square)) >= 2)
  for forecaster in Forecaster.all {
    for storm in forecaster.sky_in(forecasts).storms {
      if storm.anvil.center.square() is some(square) {
        numbers.get_or_insert(square, []).push_unique(forecaster.number())
      }
    }
  }

  for square, callers in numbers {
    chart.mark(square, match callers {
      [only] => "({only})"
      [first, second] => "{first}+{second}"
      else => "123"
    })
  }

  chart.mark_crews(game.crews[0].town, game.crews[1].town)
  chart
}

fn is_cloudy(sky: Sky, square: Square) -> Bool {
  sky.banks.any(bank => bank.covers(square.center(), hours.halfway))
}

// Shows the cloud at 01:00, and each storm at its height.
pub fn sky_chart(sky: Sky) -> Chart {
  var chart = Chart()
  chart.shade(':', square => is_cloudy(sky, square))
  chart.shade(
    '#',
    square => sky.storms.any(storm => storm.anvil.covers(square.center(), storm.anvil.as_of)),
  )
  chart
}

pub fn forecast_map(game: Expedition, forecaster: Forecaster) -> Page {
  sky = forecaster.sky_in(game.tonight())
  var chart = sky_chart(sky), page = Page {}
  chart.mark_crews(game.crews[0].town, game.crews[1].town)
  page.add_lines(chart.lines())
  page.say("### a storm at its height, ::: cloud at {hours.clock(hours.halfway)}", "   ")
  page.blank()
  add_forecast(edit page, forecaster, sky)
  page
}

fn add_forecast(edit page: Page, forecaster: Forecaster, sky: Sky) {
  label = "({forecaster.number()}) {forecaster.title}".pad_end(11)
  if sky.storms.is_empty() { page.say("no storms", label) }
  for index, storm in sky.storms {
    page.say(describe_storm(storm), if index == 0 { label } else { " ".repeat(label.size) })
  }
}

pub fn describe_storm(storm: Storm) -> Text {
  // A storm's mark hides the name of a town on the map, so this gives it.
  town = Town.all.first_where(town => storm.anvil.center.square() == town.square())
  place = place_label(storm.anvil.center) + (town.map(under => " ({under.title})") else "")
  drift = storm.anvil.drift
  "{storm.strength} storm at {place}, {hours.span(storm.starts, storm.ends)}, drifting {drift.compass().label} at {drift.km()} km/h"
}

fn describe_moon(moon: Moon) -> Text {
  if moon.sets() <= hours.dusk or moon.rises() >= hours.dawn { return "none tonight" }
  from = max(moon.rises(), hours.dusk)
  until = min(moon.sets(), hours.dawn)
  first = moon.direction(from) else panic("it has risen")
  last = moon.direction(until - 1) else panic("it hasn't set")
  path = if first == last {
    "in the {first.label}"
  } else {
    "moving from {first.label} to {last.label}"
  }

  "{moon.percent_lit()}% lit, up {hours.span(from, until)}, {path}"
}

fn describe_outlook(sky: Sky) -> Text {
  storm = sky.storms.max_by(storm => Int(storm.strength)) else return "looks quiet"
  "perhaps a {storm.strength} storm in the {region(storm.anvil.center)}"
}

fn region(point: Point) -> Str {
  names = [
    ["north-west", "north", "north-east"],
    ["west", "middle of the map", "east"],
    ["south-west", "south", "south-east"],
  ]

  square = point.square() else panic("forecasts stay on the map")
  names[square.row * 3 / geometry.rows][square.column * 3 / geometry.columns]
}

pub fn add_status(edit page: Page, game: Expedition) {
  crews = Name.all.map(name => {
    crew = game.crews[Int(name)]
    "{name.title} is in {crew.town.title}, with {hours.duration(crew.sleep)} of sleep to spend."
  })

  page.add_lines(crews)
  target = grants.target(game.day() / summer.nights_a_week)
  nights_left = summer.nights_a_week - game.day() % summer.nights_a_week
  page.say(
    "Fuel: {game.fuel} L. Next grant: {game.week_points()} of {target} points, with {nights_left.with_noun("night", "nights")} to go."
  )
}

pub fn track_records(game: Expedition) -> Page {
  var page = Page {}
  var rows: List<List<Text>> = [
    ["", "Hits", "False alarms", "Surprises", "Off by", "Real storms lay"],
  ]
  for forecaster in Forecaster.all {
    page.say("{forecaster.title} {forecaster.reputation}.")
    record = game.record(forecaster)
    rows.push([
      forecaster.title,
      "{record.errors.size}",
      "{record.false_alarms}",
      "{record.surprises}",
      record.average_error_km().map(km => "{km} km") else "-",
      record.correction().map(way => "{way.km()} km {way.compass().label} of the call") else "-",
    ])
  }

  page.blank()
  page.add_table(rows)
  page.blank()
  page.say(
    "A hit is within {forecast.hit_km} km. Distances are averages. A square is {geometry.square_km} km."
  )
  page
}
