const fresh = Crew { town: :jasper, sleep: most_sleep }
const target = Square { column: 20, row: 2 }

fn trip(crew: Crew, orders: Orders) -> Itinerary { crew.itinerary(orders) else panic("too tired") }

test "a crew that stays in bed spends nothing, and can't store more than 12 hours" {
  rest = trip(fresh, Orders { town: :jasper })
  expect rest.liters == 0 and rest.sleep_spent == 0 and rest.watch is none
  expect fresh.after(rest) == fresh
  expect Crew { ..fresh, sleep: 60 }.after(rest).sleep == 7 * 60
}

test "a short drive ends before dusk" {
  night = trip(fresh, Orders { town: :kiowa, aim: target })
  expect night.km == 240 and night.liters == 24 and hours.clock(night.arrives) == "19:40"
  expect night.watch?.hours == all_night
  expect fresh.after(night) == Crew { town: :kiowa, sleep: 7 * 60 + 20 }
}

test "a long drive eats into the watch" {
  night = trip(fresh, Orders { town: :lamar, aim: target, hours: Hours { from: 0, until: 240 } })
  expect night.watch?.hours == Hours { from: 54, until: 240 }
  expect night.sleep_spent == 8 * 60

  too_late =
    trip(fresh, Orders { town: :harlan, aim: target, hours: Hours { from: 0, until: 120 } })
  expect too_late.watch is none
}

test "a tired crew falls asleep at the camera, or won't drive at all" {
  orders = Orders { town: :kiowa, aim: target, hours: Hours { from: 60, until: 420 } }
  expect trip(Crew { ..fresh, sleep: 360 }, orders).watch?.hours == Hours { from: 60, until: 260 }
  expect trip(Crew { ..fresh, sleep: 160 }, orders).watch is none
  expect Crew { ..fresh, sleep: 159 }.itinerary(orders) is none
}
