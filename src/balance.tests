// Plays whole summers in different styles, to check that the game rewards what it should. The
// players see only what a person can.
import ./atlas { Town }
import ./crew { Hours, Orders }
import ./expedition { Expedition }
import ./forecast { Forecaster }
import ./grants
import ./night
import ./planning
import ./weather { Cloud, Sky, Storm }

type Style =
  | tourist   // drives as near to the storm as the roads go
  | homebody  // aims at the storm, and never drives
  | trusting  // plans well, but believes only the Bureau
  | careful   // plans for all three forecasts, and corrects them by their records

fn play(style: Style, seed: u32) -> Expedition {
  var game = Expedition(seed)
  while not game.is_over() {
    if choose(style, game) is some(orders) {
      game.give_orders(orders) catch _ {}
    }

    game.pass_night()
  }

  game
}

fn choose(style: Style, game: Expedition) -> [Orders; 2]? {
  skies = beliefs(style, game)
  storms = skies.flat_map(sky => sky.storms)

  // The storm to chase is the strong one that the most forecasts agree with.
  target = try storms.max_by(
    storm => storms.sum(other => {
      if storm.anvil.center.to(other.anvil.center).km() < 130 { 2 + Int(other.strength) } else { 0 }
    }) * 10 + Int(storm.strength)
  )

  aim = try target.anvil.center.square()
  hours = Hours { from: target.starts, until: target.ends }
  match style {
    :tourist => {
      nearest = Town.all.sorted_by(town => town.square().center().to(aim.center()).km())
      [Orders { town: nearest[0], aim, hours }, Orders { town: nearest[1], aim, hours }]
    }
    :homebody => [
      Orders { town: game.crews[0].town, aim, hours },
      Orders { town: game.crews[1].town, aim, hours },
    ]
    :trusting | :careful => best_towns(game, skies, Orders { town: :alder, aim, hours })
  }
}

fn beliefs(style: Style, game: Expedition) -> List<Sky> {
  if style != :careful { return [game.tonight()[0]] }
  Forecaster.all.map(forecaster => {
    var sky = game.tonight()[Int(forecaster)]
    record = game.record(forecaster)
    if record.errors.size >= 3 and record.correction() is some(way) {
      for edit storm in sky.storms {
        storm.anvil.center = storm.anvil.center.moved(way).nearest_on_map()
      }
    }

    sky
  })
}

// Weighs the points that each two towns promise against their fuel.
fn best_towns(game: Expedition, skies: [Sky], watch: Orders) -> [Orders; 2]? {
  var best: [Orders; 2]? = none, best_worth = 0
  for first in options(game, 0, watch) {
    for second in options(game, 1, watch) {
      trips = [try game.crews[0].itinerary(first), try game.crews[1].itinerary(second)]
      liters = trips[0].liters + trips[1].liters
      if liters > game.fuel { continue }
      points = skies.sum(sky => sky.storms.sum(storm => {
        night.total_points(planning.rehearse(trips, storm, sky)) * storm.strength.sprites_an_hour
      }))

      worth = points / skies.size - liters * 100 / (game.fuel + 20)
      if worth > best_worth { (best, best_worth) = ([first, second], worth) }
    }
  }

  best
}

fn options(game: Expedition, which: Int, watch: Orders) -> List<Orders> {
  target = watch.aim?.center() else panic("a watch has an aim")
  Town.all.filter_map(town => {
    range = town.square().center().to(target).km()
    orders = Orders { ..watch, town, lens: if range >= 300 { :long } else { :wide } }
    trip = try game.crews[which].itinerary(orders)
    if trip.km <= 460 and 130 <= range <= 400 { orders } else { none }
  })
}

fn play_summers(style: Style) -> List<Expedition> {
  List.filled_by(8, seed => play(style, u32(seed)))
}

fn points(games: [Expedition]) -> Int { games.sum(game => expedition.points_of(game.mornings)) }

fn finishers(games: [Expedition]) -> Int { games.count(game => game.missed_grants() < 2) }

test "neither chasing the storm itself nor staying at home gets through a summer" {
  expect finishers(play_summers(:tourist)) == 0
  expect finishers(play_summers(:homebody)) <= 1
}

test "weighing all three forecasts beats believing one, and usually earns every grant" {
  set_time_limit(120s)
  careful = play_summers(:careful)
  trusting = play_summers(:trusting)
  expect finishers(trusting) >= 4
  expect points(careful) * 100 >= points(trusting) * 120
  expect careful.count(game => game.missed_grants() == 0) >= 5
}

test "a whole summer's fuel and points add up" {
  game = play(:careful, 3)
  expect game.day() == 28 and game.reviews.size == 4
  var fuel = grants.first_grant_liters
  for week, mornings in game.mornings.chunks(7).list() {
    var earned = 0
    for morning in mornings {
      fuel -= (morning.trips[0].km + 9) / 10 + (morning.trips[1].km + 9) / 10
      for entry in morning.log {
        if entry.outcomes != [:captured, :captured] { continue }
        views = morning.trips.map(trip => trip.town.square().center().to(entry.flash.place))
        degrees = views[0].degrees_from(views[1])
        worth = [1, 1, 2, 4][Int(entry.flash.sprite)]
        earned += if degrees >= 60 { 2 * worth } else if degrees >= 20 { worth } else { 0 }
      }
    }

    expect game.reviews[week].points == earned
    if week < 3 and earned >= 15 + 10 * week { fuel += 150 + earned }
  }

  expect game.fuel == fuel
}
