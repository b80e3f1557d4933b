// Helps the player to place the crews. It tries the real rules of sight on the forecasts.
import ./atlas { Town }
import ./camera { Lens }
import ./crew { Crew, Itinerary, Name, Orders }
import ./expedition { Expedition }
import ./forecast { Forecaster, Forecasts }
import ./geometry { Square }
import ./hours
import ./night { Entry, Outcome, Spread }
import ./page { Page, place_label }
import ./weather { Flash, Sky, Storm }

const farthest_scouted_km = 420
const notable_glare = 25

// Lists the towns at a useful distance from a square, clockwise by the way that they'd look.
pub fn scout(game: Expedition, target: Square) -> Page {
  var views = Town.all.map(town => (town, town.square().center().to(target.center())))
  views.retain(((_, way)) => Lens.wide.nearest_km <= way.km() <= farthest_scouted_km)
  views.sort_by(((_, way)) => way.bearing())

  var rows: List<List<Text>> = [
    ["Town", "Range", "Bearing", "Ada's drive", "Ben's drive", "In the way"],
  ]
  for (town, way) in views {
    rows.push([
      town.title,
      "{way.km()} km",
      "{way.bearing().zero_pad(3)} {way.compass().label}",
      describe_drive(game.crews[0], town),
      describe_drive(game.crews[1], town),
      hazards(game.tonight(), town, target).join(", "),
    ])
  }

  var page = Page.of(
    "Towns that look toward {target.label()}, with cloud and moon as forecast for {hours.clock(hours.halfway)}:"
  )
  page.add_table(rows)
  page.say(
    "Pairs score when the two bearings are {Spread.fair.least_degrees} degrees apart, and double at {Spread.wide.least_degrees}."
  )
  page
}

fn describe_drive(driver: Crew, town: Town) -> Text {
  trip = driver.itinerary(Orders { town }) else return "too tired"
  if trip.km == 0 { "here" } else { "{trip.liters} L, {hours.duration(trip.sleep_spent)}" }
}

fn hazards(forecasts: Forecasts, town: Town, target: Square) -> List<Text> {
  here = town.square().center()
  way = here.to(target.center())
  if camera.is_behind_hills(town, way) { return ["hills"] }

  var found = List<Text>(), cloudy = List<Text>()
  for forecaster in Forecaster.all {
    sky = forecaster.sky_in(forecasts)
    if camera.is_behind_cloud(sky, here, target.center(), hours.halfway) {
      cloudy.push("{forecaster.number()}")
    }
  }

  if not cloudy.is_empty() { found.push("cloud ({cloudy.join(",")})") }
  moon = forecast.moon_in(forecasts)
  if moon.glare(hours.halfway, way.compass()) >= notable_glare { found.push("moon") }
  found
}

pub fn plan(game: Expedition) -> Page {
  var page = Page {}
  for name in Name.all { page.say(describe_trip(game, name), "{name.title}: ") }
  liters = game.trips[0].liters + game.trips[1].liters
  page.say("This burns {liters} L of fuel, and leaves {game.fuel - liters} L.")
  if game.trips.any(trip => trip.watch is not none) {
    add_preview(edit page, game.trips, game.tonight())
  }

  page
}

fn describe_trip(game: Expedition, name: Name) -> Text {
  orders = game.orders[Int(name)]
  trip = game.trips[Int(name)]
  travel = if trip.km == 0 {
    "stays in {trip.town.title}"
  } else {
    "drives {trip.km} km to {trip.town.title}, arriving at {hours.clock(trip.arrives)}"
  }

  work: Text = if trip.watch is some(watch) {
    ending = if watch.hours.until < orders.hours.until { ", when sleep runs out" } else { "" }
    "watches {watch.camera.aim.label()} through the {watch.camera.lens} lens, {hours.span(watch.hours.from, watch.hours.until)}{ending}"
  } else if orders.aim is none {
    "rests, with no square to watch"
  } else if trip.arrives >= orders.hours.until {
    "is too late to watch"
  } else {
    "is too tired to watch"
  }

  "{travel}, and {work}. Sleep tomorrow: {hours.duration(game.crews[Int(name)].after(trip).sleep)}."
}

fn add_preview(edit page: Page, trips: [Itinerary; 2], forecasts: Forecasts) {
  var rows: List<List<Text>> = [["", "", "Ada", "Ben", "Pairs"]]
  for forecaster in Forecaster.all {
    sky = forecaster.sky_in(forecasts)
    for storm in sky.storms {
      log = rehearse(trips, storm, sky)
      rows.push([
        forecaster.title,
        place_label(storm.anvil.center),
        describe_chances(log.map(entry => entry.outcomes[0])),
        describe_chances(log.map(entry => entry.outcomes[1])),
        describe_pairs(log),
      ])
    }
  }

  page.blank()
  if rows.size == 1 {
    page.say("Nobody forecasts a storm tonight.")
  } else {
    page.say("If a forecast is right, the carrot sprites you'd catch (and why not the rest):")
    page.add_table(rows)
  }
}

// The log that the night would have, with a sprite above the storm's center every quarter hour.
pub fn rehearse(trips: [Itinerary; 2], storm: Storm, sky: Sky) -> List<Entry> {
  var log = List<Entry>()
  for minute in storm.starts..storm.ends by 15 {
    log.push(
      night.witness(
        trips,
        Flash { minute, place: storm.anvil.center_at(minute), sprite: :carrot },
        sky,
      )
    )
  }

  log
}

// Gives the share that's captured, and the commonest reason for missing the others.
fn describe_chances(outcomes: [Outcome]) -> Text {
  misses = outcomes.filter(outcome => outcome != :captured)
  reason = misses.max_by(miss => misses.count(other => other == miss)) else return "all"
  if misses.size == outcomes.size { return "none ({reason.text()})" }
  "{100 * (outcomes.size - misses.size) / outcomes.size}% ({reason.text()})"
}

fn describe_pairs(log: [Entry]) -> Text {
  pairs = log.filter_map(entry => entry.pair)
  if pairs.is_empty() { return "none" }
  "{100 * pairs.size / log.size}% at {pairs[pairs.size / 2].degrees} deg"
}
