// Simulated players, for the tests that go through whole summers. They see only what a person can.
import ./atlas { Town }
import ./crew { Hours, Orders }
import ./expedition { Expedition }
import ./forecast { Forecaster }
import ./night
import ./planning
import ./weather { Sky }

pub type Style =
  | tourist   // drives as near to the storm as the roads go
  | homebody  // aims at the storm, and never drives
  | trusting  // plans well, but believes only the Bureau
  | careful   // plans for all three forecasts, and corrects them by their records

pub fn choose(style: Style, game: Expedition) -> [Orders; 2]? {
  skies = beliefs(style, game)
  storms = skies.flat_map(sky => sky.storms)

  // The storm to chase is the strong one that the most forecasts agree with.
  target = try storms.max_by(
    storm => storms.sum(other => {
      if storm.anvil.center.to(other.anvil.center).km() < 130 { 2 + Int(other.strength) } else { 0 }
    }) * 10 + Int(storm.strength)
  )

  aim = try target.anvil.center.square()

  // They watch for the whole hours that cover the forecast.
  hours = Hours { from: target.starts / 60 * 60, until: target.ends.round_up(60) }
  match style {
    :tourist => {
      nearest = Town.all.sorted_by(town => town.square().center().to(aim.center()).km())
      [Orders { town: nearest[0], aim, hours }, Orders { town: nearest[1], aim, hours }]
    }
    :homebody => [
      Orders { town: game.crews[0].town, aim, hours },
      Orders { town: game.crews[1].town, aim, hours },
    ]
    :trusting | :careful => best_towns(game, skies, Orders { town: :alder, aim, hours })
  }
}

fn beliefs(style: Style, game: Expedition) -> List<Sky> {
  if style != :careful { return [Forecaster.bureau.sky_in(game.tonight())] }
  Forecaster.all.map(forecaster => {
    var sky = copy forecaster.sky_in(game.tonight())
    record = game.record(forecaster)
    if record.errors.size >= 3 and record.correction() is some(way) {
      for edit storm in sky.storms {
        storm.anvil.center = storm.anvil.center.moved(way).nearest_on_map()
      }
    }

    sky
  })
}

// Weighs the points that each two towns promise against their fuel.
fn best_towns(game: Expedition, skies: [Sky], watch: Orders) -> [Orders; 2]? {
  var best: [Orders; 2]? = none, best_worth = 0
  for first in options(game, 0, watch) {
    for second in options(game, 1, watch) {
      trips = [try game.crews[0].itinerary(first), try game.crews[1].itinerary(second)]
      liters = trips[0].liters + trips[1].liters
      if liters > game.fuel { continue }
      points = skies.sum(sky => sky.storms.sum(storm => {
        night.total_points(planning.rehearse(trips, storm, sky)) * storm.strength.sprites_an_hour
      }))

      worth = points / skies.size - liters * 100 / (game.fuel + 20)
      if worth > best_worth { (best, best_worth) = ([first, second], worth) }
    }
  }

  best
}

fn options(game: Expedition, which: Int, watch: Orders) -> List<Orders> {
  target = watch.aim?.center() else panic("a watch has an aim")
  Town.all.filter_map(town => {
    range = town.square().center().to(target).km()
    orders = Orders { ..watch, town, lens: if range >= 300 { :long } else { :wide } }
    trip = try game.crews[which].itinerary(orders)
    if trip.km <= 460 and 130 <= range <= 400 { orders } else { none }
  })
}

// The game as it stands on each afternoon of a summer, once that night's orders have been given.
pub fn afternoons(seed: u32) -> List<Expedition> {
  var game = Expedition(seed), all = List<Expedition>()
  while not game.is_over() {
    if choose(:trusting, game) is some(orders) { game.give_orders(orders) }
    all.push(game)
    game.pass_night()
  }

  all
}
