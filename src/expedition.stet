// The state of a game. The weather is private to this module, and a night's comes out only in the
// morning after it.
import bytes { Bytes }
import ./crew { Crew, Itinerary, Name, Orders }
import ./forecast { Forecaster, Forecasts, Record }
import ./grants { Review }
import ./night { Entry }
import ./summer
import ./weather { Sky, Weather }

// What's known once a night is over.
pub data Morning { trips: [Itinerary; 2], sky: Sky, log: List<Entry> }

pub type Expedition {
  weather: List<Weather>,
  forecasts: List<Forecasts>,
  pub readonly fuel: Size,
  pub readonly crews: [Crew; 2],
  pub readonly orders: [Orders; 2],
  pub readonly trips: [Itinerary; 2],  // the plan for tonight
  pub readonly mornings: List<Morning> = [],
  pub readonly reviews: List<Review> = [],

  // Tonight's orders before each change to them. It's private, so that no page can depend on it.
  earlier_orders: List<[Orders; 2]> = [],
}
  // Nothing that the player does changes any night's weather, or its forecasts.
  claim every method { has_same_weather(self, old self) }

  // The plan is what the orders come to, and there's fuel and sleep enough for it.
  claim @crews[0].itinerary(@orders[0]) == @trips[0]
    and @crews[1].itinerary(@orders[1]) == @trips[1]
  claim @trips[0].liters + @trips[1].liters <= @fuel
  claim @trips[0].sleep_spent <= @crews[0].sleep and @trips[1].sleep_spent <= @crews[1].sleep

  // There's enough for any orders that `undo` could bring back, too.
  claim every earlier in @earlier_orders {
    @crews[0].itinerary(earlier[0]) is some(first)
      and @crews[1].itinerary(earlier[1]) is some(second)
      and first.liters + second.liters <= @fuel
  }

pub Expedition is Bytes

pub spec fn has_same_weather(a: Expedition, b: Expedition) -> Bool {
  identical(a.weather, b.weather) and identical(a.forecasts, b.forecasts)
}

// The two games may have any real weather, and are otherwise the same.
pub spec fn differ_only_in_weather(a: Expedition, b: Expedition) -> Bool {
  identical(a.forecasts, b.forecasts)
    and a.fuel == b.fuel
    and a.crews == b.crews
    and a.orders == b.orders
    and a.trips == b.trips
    and a.earlier_orders == b.earlier_orders
    and identical(a.mornings, b.mornings)
    and identical(a.reviews, b.reviews)
}

pub spec fn has_same_tonight(a: Expedition, b: Expedition) -> Bool {
  identical(a.weather.get(a.mornings.size), b.weather.get(b.mornings.size))
}

pub type Refusal = too_tired(Name) | too_little_fuel(needed: Size)

pub fn Expedition.new(seed: u32) -> Expedition {
  // The whole summer is made before the first order, from the seed alone.
  claim result.weather == summer.make_weather(seed)
  claim result.forecasts == forecast.forecast_summer(seed, result.weather.map(night => night.sky))
  claim result.mornings.is_empty() and result.reviews.is_empty() and result.fuel == 220
  claim not has_an_order_to_take_back(result)

  weather = summer.make_weather(seed)
  forecasts = forecast.forecast_summer(seed, weather.map(night => night.sky))
  crews = [
    Crew { town: :fossil, sleep: crew.most_sleep },
    Crew { town: :nolan, sleep: crew.most_sleep },
  ]
  orders = stay_in_bed(crews)
  Expedition {
    weather,
    forecasts,
    fuel: grants.first_grant_liters,
    crews,
    orders,
    trips: plan(crews, orders) catch _ { panic("staying put is free") },
  }
}

fn stay_in_bed(crews: [Crew; 2]) -> [Orders; 2] {
  [Orders { town: crews[0].town }, Orders { town: crews[1].town }]
}

fn plan(crews: [Crew; 2], orders: [Orders; 2]) -> [Itinerary; 2] {
  first = crews[0].itinerary(orders[0]) else fail Refusal.too_tired(:ada)
  second = crews[1].itinerary(orders[1]) else fail Refusal.too_tired(:ben)
  [first, second]
}

// The number of nights that have passed, so the first day is 0.
pub fn Expedition.day(self) -> Size { @mornings.size }

pub fn Expedition.missed_grants(self) -> Size { @reviews.count(review => not review.is_passed()) }

pub fn Expedition.is_over(self) -> Bool {
  // It ends after 28 nights or a second missed grant, and no sooner.
  claim result
    == (@mornings.size >= 28
      or @reviews.count(review => review.points < 15 + 10 * review.week) >= 2)

  @day() >= summer.nights or @missed_grants() > grants.misses_allowed
}

pub fn Expedition.has_a_drive_or_watch(self) -> Bool {
  @trips.any(trip => trip.km > 0 or trip.watch is not none)
}

pub fn Expedition.tonight(self) -> Forecasts {
  claim result == @forecasts[@mornings.size]

  @forecasts[@day()]
}

// The Bureau's forecast for tomorrow night, or none on the summer's last day.
pub fn Expedition.outlook(self) -> Sky? {
  claim (result is none) == (@mornings.size + 1 >= @forecasts.size)
  claim if result is some(sky) { sky == @forecasts[@mornings.size + 1][0] }

  Forecaster.bureau.sky_in(try @forecasts.get(@day() + 1))
}

pub fn Expedition.record(self, forecaster: Forecaster) -> Record {
  // It counts the storms of the nights that have passed, and no others.
  claim result.errors.size + result.surprises == @mornings.sum(morning => morning.sky.storms.size)

  track_record(forecaster, @forecasts, @mornings)
}

fn track_record(forecaster: Forecaster, forecasts: [Forecasts], mornings: [Morning]) -> Record {
  claim result.errors.size + result.surprises == mornings.sum(morning => morning.sky.storms.size)

  var record = Record {}
  for day, morning in mornings { record.add(forecaster.sky_in(forecasts[day]), morning.sky) }

  record
}

// The points since the last review.
pub fn Expedition.week_points(self) -> Size {
  claim result == points_of(@mornings[7 * (@mornings.size / 7)..])

  points_of(@mornings.last_items(@day() % summer.nights_a_week))
}

spec fn has_a_good_pair(mornings: [Morning]) -> Bool {
  any morning in mornings {
    any entry in morning.log { entry.is_from_two_angles() }
  }
}

pub fn points_of(mornings: [Morning]) -> Size {
  claim if result > 0 { has_a_good_pair(mornings) }
  claim result == mornings.sum(morning => morning.log.sum(entry => entry.worth()))

  mornings.sum(morning => night.total_points(morning.log))
}

// Replaces tonight's orders. Nothing is spent until the night passes.
pub fn Expedition.give_orders(edit self, orders: [Orders; 2]) {
  claim if fails { identical(self, old self) }
  claim if succeeds {
    identical(self, Expedition {
      ..old self,
      orders,
      trips: @trips,
      earlier_orders: @earlier_orders,
    })
  }

  // Only orders that change something can be taken back.
  claim if @orders == old @orders {
    identical(self, old self)
  } else {
    @earlier_orders == old @earlier_orders + [old @orders]
  }

  claim succeeds
    == ((old @crews)[0].itinerary(orders[0]) is some(first)
      and (old @crews)[1].itinerary(orders[1]) is some(second)
      and first.liters + second.liters <= old @fuel)

  trips = plan(@crews, orders)
  needed = trips[0].liters + trips[1].liters
  if needed > @fuel { fail Refusal.too_little_fuel(needed) }
  if orders != @orders { @earlier_orders.push(@orders) }
  @orders = orders
  @trips = trips
}

pub spec fn has_an_order_to_take_back(game: Expedition) -> Bool { game.earlier_orders.size > 0 }

// The games differ just by one change of orders, which `later` can take back.
pub spec fn is_one_order_later(later: Expedition, earlier: Expedition) -> Bool {
  later.earlier_orders == earlier.earlier_orders + [earlier.orders]
    and has_same_weather(later, earlier)
    and later.fuel == earlier.fuel
    and later.crews == earlier.crews
    and identical(later.mornings, earlier.mornings)
    and identical(later.reviews, earlier.reviews)
}

// Goes back to the orders before tonight's last change. Returns false if there are none.
pub fn Expedition.take_back_order(edit self) -> Bool {
  claim never panics
  claim result == has_an_order_to_take_back(old self)
  claim if result { is_one_order_later(old self, self) } else { identical(self, old self) }

  orders = @earlier_orders.pop() else return false
  @trips = plan(@crews, orders) catch _ { panic("these orders were accepted earlier today") }
  @orders = orders
  true
}

pub fn Expedition.pass_night(edit self) {
  proved require not @is_over()

  // The morning's log is the truth about the planned trips, in the weather fixed for that night.
  claim @mornings.size == old @mornings.size + 1
    and identical(@mornings[..old @day()], old @mornings[..])
  claim night.is_true_log(@mornings[old @day()].log, old @trips, (old @weather)[old @day()])
  claim @mornings[old @day()].trips == old @trips
    and @mornings[old @day()].sky == (old @weather)[old @day()].sky

  // Orders last for one night, and a crew without any stays in bed where it is.
  claim every i in 0..2 {
    @orders[i] == (Orders { town: @crews[i].town }) and @trips[i].watch is none
  }

  // Orders that have been carried out can't be taken back.
  claim not has_an_order_to_take_back(self)

  // The night costs just what its plan said.
  claim every i in 0..2 {
    @crews[i].town == (old @trips)[i].town
      and @crews[i].sleep == min((old @crews)[i].sleep - (old @trips)[i].sleep_spent + 360, 720)
  }

  // Fuel comes only from the review of each seventh night, which counts just that week's points.
  spec fuel_left = (old @fuel) - (old @trips)[0].liters - (old @trips)[1].liters
  claim if @day() % 7 == 0 {
    review = Review { week: @day() / 7 - 1, points: points_of(@mornings[@day() - 7..]) }
    @reviews == old @reviews + [review] and @fuel == fuel_left + review.liters()
  } else {
    @reviews == old @reviews and @fuel == fuel_left
  }

  // Nobody is paid for a week without a pair from different angles.
  claim if @fuel > fuel_left { has_a_good_pair(@mornings.last_items(7)) }

  tonight = @weather[@day()]
  morning = Morning { trips: @trips, sky: tonight.sky, log: night.observe(@trips, tonight) }
  crews = [@crews[0].after(@trips[0]), @crews[1].after(@trips[1])]
  orders = stay_in_bed(crews)
  trips = plan(crews, orders) catch _ { panic("staying put is free") }

  @fuel -= @trips[0].liters + @trips[1].liters
  @crews = crews
  @orders = orders
  @trips = trips
  @earlier_orders.clear()
  @mornings.push(morning)

  nights = @mornings.size
  if nights % summer.nights_a_week == 0 {
    review = Review {
      week: nights / summer.nights_a_week - 1,
      points: points_of(@mornings[nights - summer.nights_a_week..]),
    }

    @fuel += review.liters()
    @reviews.push(review)
  }
}
