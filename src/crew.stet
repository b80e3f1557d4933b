// A crew's orders for one night, and what they cost in fuel and sleep.
import ./atlas { Town }
import ./camera { Camera, Lens }
import ./geometry { Square }
import ./hours { Minute }

pub const km_a_liter = 10
pub const km_an_hour = 90
pub const departure = -4 * 60  // 17:00

// A crew's sleep is the minutes that it can drive or watch before it drops.
pub const most_sleep = 12 * 60
pub const sleep_regained_daily = 6 * 60
pub type Sleep = Int where 0 <= it <= most_sleep

pub table Name | title: Str {
  ada          | "Ada"
  ben          | "Ben"
}

pub data Crew { town: Town, sleep: Sleep }

pub data Hours { from: Minute, until: Minute } where from < until
pub const all_night = Hours { from: hours.dusk, until: hours.dawn }

// With no aim, the crew drives to the town and goes to bed.
pub data Orders { town: Town, aim: Square? = none, lens: Lens = :wide, hours: Hours = all_night }

pub data Watch { camera: Camera, hours: Hours }

// What a crew will really do under its orders.
pub data Itinerary {
  town: Town,
  km: Size,
  liters: Size,
  arrives: Int,  // in minutes after dusk, so it's negative in daylight
  watch: Watch?,
  sleep_spent: Sleep,
}

pub fn liters_for(km: u16) -> Size { Int(km).ceil_div(km_a_liter) }
pub fn minutes_for(km: u16) -> Size { (Int(km) * 60).ceil_div(km_an_hour) }

// Returns none if the crew is too tired for the drive. A watch begins once the crew has arrived,
// and ends early if its sleep runs out.
pub fn Crew.itinerary(self, orders: Orders) -> Itinerary? {
  claim (result is none) == (@town.road_km(orders.town) * 60 > @sleep * 90)
  claim if result is some(trip) {
    trip.town == orders.town
      and trip.km == @town.road_km(orders.town)
      and trip.km <= trip.liters * 10 < trip.km + 10
      and trip.sleep_spent <= @sleep
  }

  // Every minute of driving and watching is paid for, and nobody watches from the road.
  claim if result is some(trip) {
    driving = trip.arrives - departure
    trip.km * 60 <= driving * 90 < trip.km * 60 + 90 and match trip.watch {
      none => trip.sleep_spent == driving
        and (orders.aim is none or trip.arrives >= orders.hours.until or driving == @sleep)
      some(watch) => trip.sleep_spent == driving + watch.hours.until - watch.hours.from
        and max(trip.arrives, orders.hours.from) == watch.hours.from
        and (watch.hours.until == orders.hours.until or trip.sleep_spent == @sleep)
        and watch.hours.until <= orders.hours.until
        and watch.camera.town == orders.town
        and watch.camera.lens == orders.lens
        and orders.aim == watch.camera.aim
    }
  }

  km = @town.road_km(orders.town)
  driving = minutes_for(km)
  if driving > @sleep { return none }
  arrives = departure + driving
  var trip = Itinerary {
    town: orders.town,
    km,
    liters: liters_for(km),
    arrives,
    watch: none,
    sleep_spent: driving,
  }

  from = max(orders.hours.from, arrives)
  until = min(orders.hours.until, from + @sleep - driving)
  if orders.aim is some(aim) and from < until {
    camera = Camera { town: orders.town, aim, lens: orders.lens }
    trip.watch = Watch { camera, hours: Hours { from, until } }
    trip.sleep_spent += until - from
  }

  trip
}

// The crew as it is on the next afternoon.
pub fn Crew.after(self, trip: Itinerary) -> Crew {
  require trip.sleep_spent <= @sleep

  Crew { town: trip.town, sleep: min(@sleep - trip.sleep_spent + sleep_regained_daily, most_sleep) }
}
