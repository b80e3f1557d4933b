const k3 = Square { column: 10, row: 2 }

test parse {
  ""           => :briefing
  "  MAP  "    => :briefing
  "map hattie" => :forecast_map(:hattie)
  "map 2"      => :forecast_map(:model)
  "map last"   => :last_map
  "scout K3"   => :scout(k3)
  "Undo"       => :undo
}

expect parse("both k3") == :order([:ada, :ben], Change { aim: k3 })
expect parse("ben rest kio") == :order([:ben], Change { town: :kiowa, is_rest: true })
expect parse("ben 21:00-5:00") == :order([:ben], Change { hours: crew.all_night })

test "the words of an order may come in any order" {
  change = Change { town: :kiowa, aim: k3, lens: :long, hours: Hours { from: 120, until: 360 } }
  expect parse(each("ada kiowa k3 long 23-03", "Ada 23-3 LONG Kio K3")) == :order([:ada], change)
}

test "every town answers to the three letters on the map" {
  town = each(Town.all)
  expect parse("ada {town.title[..3]}") == :order([:ada], Change { town })
}

test "any orders can be typed in the words that the game prints for them" (
  town: Town,
  aim: Square,
  lens: Lens,
  watch: Hours,
) {
  line = "Ada {town.title} {aim.label()} {lens} {hours.span(watch.from, watch.until)}"
  expect parse(line) == :order([:ada], Change { town, aim, lens, hours: watch })
}

test "mistakes" {
  expect parse(each("dance", "go now", "undo last", "é")) fails :unknown_command
  expect parse(each("map 4", "map a b")) fails :unknown_map
  expect parse(each("scout", "scout z9", "scout a1 a2")) fails :no_square
  expect parse("ada") fails :no_orders
}

test "mistakes in an order" {
  expect parse(each("ada ki", "ada kiowas", "ada a17", "ada é")) fails :unknown_order
  expect parse(
    each("ada 03-23", "ada 23-23", "ada 20-23", "ada 23-06", "ada 23", "ada 23-279")
  ) fails :bad_hours
  expect parse(each("ada k3 k4", "ada kio jas")) fails :repeated
  expect parse("ada rest k3") fails :resting_watch
}

test "minutes take two digits, and can't reach into daylight" {
  span = each("22:3-03", "22:030-03", "22:60-03", "22:-03", "22:30:00-03", "20:59-03", "23-05:01")
  expect parse("ada {span}") fails :bad_hours
}

test "a change keeps what it doesn't name, and rest cancels everything" {
  orders = Orders { town: :kiowa, aim: k3, lens: :long }
  expect Change { town: :otis }.applied_to(orders, :rush) == Orders { ..orders, town: :otis }
  late = Orders { ..orders, hours: Hours { from: 120, until: 360 } }
  expect Change { lens: :wide }.applied_to(late, :rush) == Orders { ..late, lens: :wide }
  expect Change { is_rest: true }.applied_to(orders, :rush) == Orders { town: :rush }
  expect Change { town: :otis, is_rest: true }.applied_to(orders, :rush) == Orders { town: :otis }
}
