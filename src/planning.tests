import ./crew { Hours }
import ./players
import ./reading { cells, single_spaced }
import ./samples { square }

fn ada_would(orders: Orders) -> Text {
  var game = Expedition(1)
  game.give_orders([orders, Orders { town: :nolan }])
  describe_trip(game, :ada)
}

test "a plan says what a crew will really do" {
  aim = square("r6")
  expect ada_would(Orders { town: :fossil })
    == "stays in Fossil, and rests, with no square to watch. Sleep tomorrow: 12h00."
  expect ada_would(Orders { town: :kiowa, aim, lens: :long })
    == "drives 169 km to Kiowa, arriving at 18:53, and watches R6 through the long lens, 21:00-05:00. Sleep tomorrow: 8h07."
  expect ada_would(Orders { town: :jasper, aim }).contains("21:00-05:00.")
  expect ada_would(Orders { town: :quill, aim, hours: Hours { from: 0, until: 60 } })
    .contains("too late to watch")
  expect ada_would(Orders { town: :lamar, aim })
    .contains("arriving at 21:06, and watches R6 through the wide lens, 21:06-05:00.")
}

test "a plan says when the drive takes all of a crew's sleep" {
  var game = Expedition(1)
  watch = Orders { town: :lamar, aim: square("r6"), hours: Hours { from: 0, until: 360 } }
  game.give_orders([watch, Orders { town: :nolan }])
  game.pass_night()
  game.give_orders([Orders { ..watch, town: :bison }, Orders { town: :nolan }])
  expect describe_trip(game, :ada)
    == "drives 720 km to Bison, arriving at 01:00, and is too tired to watch. Sleep tomorrow: 6h00."
}

test "a plan says when there's no storm to try it on" {
  var page = Page {}
  game = Expedition(1)
  quiet = Sky { ..game.tonight()[0], storms: [] }
  add_preview(edit page, game.trips, [quiet, quiet, quiet])
  expect page.lines == ["", "Nobody forecasts a storm tonight."]
}

test "a plan warns when sleep will run out" {
  var game = Expedition(1)
  orders = [Orders { town: :fossil, aim: square("r6") }, Orders { town: :nolan }]
  for _ in 0..3 {
    game.give_orders(orders)
    game.pass_night()
  }

  game.give_orders(orders)
  expect describe_trip(game, :ada).contains("21:00-03:00, when sleep runs out")
}

test "chances give the commonest reason for a miss" {
  expect describe_chances([:captured, :captured]) == "all"
  expect describe_chances([:asleep, :missed(:cloud), :missed(:cloud)]) == "none (behind cloud)"
  expect describe_chances([:captured, :captured, :captured, :driving]) == "75% (on the road)"
}

test "scouting gives the range, the bearing, the drives and the hills" {
  lines = scout(Expedition(1), square("o2")).lines.map(line => single_spaced(line))
  expect lines.any(line => line.starts_with("Kiowa 280 km 000 N 17 L, 1h53 17 L, 1h53"))
  expect lines.has("Elkhorn 379 km 072 E 62 L, 6h52 62 L, 6h52 hills")
  expect not lines.any(line => line.starts_with("Cutbank"))
}

test "scouting and plans fit the terminal" (seed: u16, target: Square, ada: Orders, ben: Orders) {
  var game = Expedition(seed)
  game.give_orders([ada, ben]) catch _ {}
  expect (scout(game, target).lines + plan(game).lines).all(line => line.size <= 80)
}

fn drive_words(driver: Crew, town: Town) -> Text {
  km = Int(driver.town.road_km(town))
  minutes = (2 * km + 2) / 3
  if km == 0 { return "here" }
  if minutes > driver.sleep { "too tired" } else { "{(km + 9) / 10} L, {hours.duration(minutes)}" }
}

test "all summer, scouting gives each town in range, its drives and its forecast hazards" (
  target: Square,
) {
  for game in players.afternoons(3) {
    var expected = List<List<Text>>()
    for town in Town.all {
      here = town.square().center()
      way = here.to(target.center())
      if not (110 <= way.km() <= 420) { continue }

      cloudy = [1, 2, 3].filter(number => {
        camera.is_behind_cloud(game.tonight()[number - 1], here, target.center(), 240)
      })

      var warnings = List<Text>()
      if not cloudy.is_empty() { warnings.push("cloud ({cloudy.map(n => "{n}").join(",")})") }
      if game.tonight()[0].moon.glare(240, way.compass()) >= 25 { warnings.push("moon") }
      if camera.is_behind_hills(town, way) { warnings = ["hills"] }
      var row: List<Text> = [
        town.title,
        "{way.km()} km",
        "{way.bearing().zero_pad(3)} {way.compass().label}",
      ]
      for driver in game.crews { row.push(drive_words(driver, town)) }
      if not warnings.is_empty() { row.push(warnings.join(", ")) }
      expected.push(row)
    }

    lines = scout(game, target).lines
    expect lines[2..lines.size - 1].map(line => cells(line))
      == expected.sorted_by(row => row[2][..3].to_int() else 0)
  }
}

fn share_words(count: Int, total: Int) -> Text {
  if count == 0 { "none" } else if count == total { "all" } else { "{100 * count / total}%" }
}

test "all summer, a plan gives each crew's chances under each forecast" {
  for game in players.afternoons(u32(each(0, 3))) {
    var expected = List<List<Text>>()
    for forecaster in Forecaster.all {
      sky = game.tonight()[Int(forecaster)]
      for storm in sky.storms {
        caught = List.filled_by((storm.ends - storm.starts) / 15, quarter => {
          minute = storm.starts + 15 * quarter
          flash = Flash { minute, place: storm.anvil.center_at(minute), sprite: :carrot }
          game.trips.map(trip => {
            trip.watch is some(watch)
              and watch.hours.from <= minute < watch.hours.until
              and watch.camera.obstacle(flash, sky) is none
          })
        })

        pairs = caught.count(both => both[0] and both[1])
        expected.push([
          forecaster.title,
          place_label(storm.anvil.center),
          share_words(caught.count(both => both[0]), caught.size),
          share_words(caught.count(both => both[1]), caught.size),
          if pairs == 0 { "none" } else { "{100 * pairs / caught.size}%" },
        ])
      }
    }

    rows = plan(game).lines
      .filter(line => Forecaster.all.any(each => line.starts_with("  {each.title}")))
    shares = rows.map(row => cells(row).map(cell => "{cell.cut(' ').0}"))
    expect shares == if game.trips.any(trip => trip.watch is not none) { expected } else { [] }
  }
}
