import ./crew { Hours }
import ./geometry { Square }

type Step = order(Orders, Orders) | go

test "whatever the player does, each night has the flashes that its seed made" (
  seed: u8,
  steps: List<Step>,
) {
  fixed = summer.make_weather(seed)
  var game = Expedition(seed)
  for step in steps {
    if game.is_over() { break }
    match step {
      :order(first, second) => game.give_orders([first, second]) catch _ {}
      :go => game.pass_night()
    }
  }

  for day, morning in game.mornings {
    expect morning.sky == fixed[day].sky
    expect morning.log.map(entry => entry.flash) == fixed[day].flashes
  }
}

test "orders cost nothing until the night passes, and then just what was planned" {
  var game = Expedition(1)
  game.give_orders([Orders { town: :harlan }, Orders { town: :nolan }])
  watch = Orders {
    town: :garnet,
    aim: Square { column: 0, row: 0 },
    hours: Hours { from: 60, until: 420 },
  }

  game.give_orders([watch, Orders { town: :rush }])
  expect game.fuel == grants.first_grant_liters
  game.pass_night()
  expect game.fuel == grants.first_grant_liters - 24 - 17
  expect game.crews == [Crew { town: :garnet, sleep: 560 }, Crew { town: :rush, sleep: 720 }]
  expect game.orders == [Orders { town: :garnet }, Orders { town: :rush }]
}

test "the two crews share one tank" {
  var game = Expedition(1)
  game.fuel = 41
  game.give_orders([Orders { town: :garnet }, Orders { town: :rush }])
  expect game.give_orders([
    Orders { town: :garnet },
    Orders { town: :otis },
  ]) fails :too_little_fuel(44)
  game.pass_night()
  expect game.fuel == 0 and game.crews[1].town == :rush
}

test "a tired crew's drive is refused" {
  var game = Expedition(1)
  game.crews[1].sleep = 100
  expect game.give_orders([Orders { town: :fossil }, Orders { town: :rush }]) fails :too_tired(:ben)
}

test "two weeks in bed earn nothing, and end the expedition" {
  var game = Expedition(1)
  while not game.is_over() { game.pass_night() }
  expect game.day() == 14 and game.fuel == grants.first_grant_liters
  expect game.reviews == [Review { week: 0, points: 0 }, Review { week: 1, points: 0 }]
}

test "every afternoon of a summer has its seed's forecasts, and records of past nights only" (
  seed: u32,
) {
  skies = summer.make_weather(seed).map(night => night.sky)
  forecasts = forecast.forecast_summer(seed, skies)
  var game = Expedition(seed), records = List.filled(3, Record {})
  for day in 0..28 {
    expect game.tonight() == forecasts[day]
    expect game.outlook() == forecasts.get(day + 1).map(tomorrow => tomorrow[0])
    for index, forecaster in Forecaster.all {
      expect game.record(forecaster) == records[index]
      records[index].add(forecasts[day][index], skies[day])
    }

    game.reviews.clear()  // The foundation forgives these idle crews, so that they see every day.
    game.pass_night()
  }
}
