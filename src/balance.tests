// Plays whole summers in different styles, to check that the game rewards what it should.
import ./expedition { Expedition }
import ./grants
import ./players { Style, choose }

fn play(style: Style, seed: u32) -> Expedition {
  var game = Expedition(seed)
  while not game.is_over() {
    if choose(style, game) is some(orders) {
      game.give_orders(orders) catch _ {}
    }

    game.pass_night()
  }

  game
}

fn play_summers(style: Style) -> List<Expedition> {
  List.filled_by(8, seed => play(style, u32(seed)))
}

fn points(games: [Expedition]) -> Int { games.sum(game => expedition.points_of(game.mornings)) }

fn finishers(games: [Expedition]) -> Int { games.count(game => game.missed_grants() < 2) }

test "neither chasing the storm itself nor staying at home gets through a summer" {
  expect finishers(play_summers(:tourist)) == 0
  expect finishers(play_summers(:homebody)) <= 1
}

test "weighing all three forecasts beats believing one, and usually earns every grant" {
  set_time_limit(120s)
  careful = play_summers(:careful)
  trusting = play_summers(:trusting)
  expect finishers(trusting) >= 4
  expect points(careful) * 100 >= points(trusting) * 120
  expect careful.count(game => game.missed_grants() == 0) >= 5
}

test "a whole summer's fuel and points add up" {
  game = play(:careful, 3)
  expect game.day() == 28 and game.reviews.size == 4
  var fuel = grants.first_grant_liters
  for week, mornings in game.mornings.chunks(7).list() {
    var earned = 0
    for morning in mornings {
      fuel -= (morning.trips[0].km + 9) / 10 + (morning.trips[1].km + 9) / 10
      for entry in morning.log {
        if entry.outcomes != [:captured, :captured] { continue }
        views = morning.trips.map(trip => trip.town.square().center().to(entry.flash.place))
        degrees = views[0].degrees_from(views[1])
        worth = [1, 1, 2, 4][Int(entry.flash.sprite)]
        earned += if degrees >= 60 { 2 * worth } else if degrees >= 20 { worth } else { 0 }
      }
    }

    expect game.reviews[week].points == earned
    if week < 3 and earned >= 15 + 10 * week { fuel += 150 + earned }
  }

  expect game.fuel == fuel
}
