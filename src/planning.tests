import ./crew { Hours }

fn square(label: Str) -> Square { Square.parse(label) else panic("no such square") }

fn ada_would(orders: Orders) -> Text {
  var game = Expedition(1)
  game.give_orders([orders, Orders { town: :nolan }])
  describe_trip(game, :ada)
}

test "a plan says what a crew will really do" {
  aim = square("r6")
  expect ada_would(Orders { town: :fossil })
    == "stays in Fossil, and rests, with no square to watch. Sleep tomorrow: 12h00."
  expect ada_would(Orders { town: :kiowa, aim, lens: :long })
    == "drives 169 km to Kiowa, arriving at 18:53, and watches R6 through the long lens, 21:00-05:00. Sleep tomorrow: 8h07."
  expect ada_would(Orders { town: :jasper, aim }).contains("21:00-05:00.")
  expect ada_would(Orders { town: :quill, aim, hours: Hours { from: 0, until: 60 } })
    .contains("too late to watch")
}

test "a plan warns when sleep will run out" {
  var game = Expedition(1)
  orders = [Orders { town: :fossil, aim: square("r6") }, Orders { town: :nolan }]
  for _ in 0..3 {
    game.give_orders(orders)
    game.pass_night()
  }

  game.give_orders(orders)
  expect describe_trip(game, :ada).contains("21:00-03:00, when sleep runs out")
}

test "chances give the commonest reason for a miss" {
  expect describe_chances([:captured, :captured]) == "all"
  expect describe_chances([:asleep, :missed(:cloud), :missed(:cloud)]) == "none (behind cloud)"
  expect describe_chances([:captured, :captured, :captured, :driving]) == "75% (on the road)"
}

test "scouting gives the range, the bearing, the drives and the hills" {
  lines = scout(Expedition(1), square("o2")).lines.map(line => line.words().list().join(" "))
  expect lines.any(line => line.starts_with("Kiowa 280 km 000 N 17 L, 1h53 17 L, 1h53"))
  expect lines.has("Elkhorn 379 km 072 E 62 L, 6h52 62 L, 6h52 hills")
  expect not lines.any(line => line.starts_with("Cutbank"))
}

test "scouting and plans fit the terminal" (seed: u16, target: Square, ada: Orders, ben: Orders) {
  var game = Expedition(seed)
  game.give_orders([ada, ben]) catch _ {}
  expect (scout(game, target).lines + plan(game).lines).all(line => line.size <= 80)
}
